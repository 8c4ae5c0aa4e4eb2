// Combines many rankings, which may be partial or tied, into one.

pub module

import ./ranking

pub type Ranking<Item: Key + Copy + Owned> = ranking.Ranking<Item>
pub type Omitted = ranking.Omitted
pub type Repeated<Item> = ranking.Repeated<Item>
pub type NegativeWeight = ranking.NegativeWeight
