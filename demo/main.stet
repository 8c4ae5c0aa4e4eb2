// Two tasting rooms rank some teas, and their tables are merged into one report.
import consensus { HeadToHead, Ranking, Table }

fn tiers_text(tiers: [List<Text>]) -> Text { tiers.map(tier => tier.join(" = ")).join(" > ") }

fn pair_text(pair: HeadToHead<Text>) -> Text {
  "{pair.first} v {pair.second}: won {pair.wins}, lost {pair.losses}, tied {pair.ties}"
}

fn main() {
  // These tasters tried every tea but the new Matcha, which their lists don't judge.
  var north = Table<Text>.new()
  north.add(Ranking.of(["Assam", "Ceylon", "Oolong", "Sencha"], :unjudged, weight: 4))
  north.add(Ranking.of(["Ceylon", "Oolong", "Assam", "Sencha"], :unjudged, weight: 3))
  north.add(Ranking.of(["Oolong", "Assam", "Ceylon", "Sencha"], :unjudged, weight: 2))

  // One taster here named only their favorites, so the rest count as last.
  var south = Table<Text>.new()
  south.add(Ranking.with_ties([["Assam", "Oolong"], ["Ceylon"]], :last))
  south.add(Ranking.of(["Matcha", "Sencha"], :unjudged, weight: 2))

  // This list was entered by mistake.
  mistake = Ranking<Text>.of(["Coffee", "Sencha"], :last, weight: 9)
  south.add(mistake)

  var panel = Table<Text>.new()
  panel.merge(north)
  panel.merge(south)
  panel.withdraw(mistake)

  majority = panel.order_by_majority()
  Console.print("By majority: {tiers_text(majority.tiers)}")
  Console.print("By points: {tiers_text(panel.order_by_points().tiers)}")

  for circle in panel.circles() {
    steps = circle.example.map(pair => "{pair.first} beats {pair.second}")
    Console.print("Circle: {steps.join(", ")}")
  }

  for pair in panel.disagreements(majority.tiers, limit: 2) {
    Console.print("Disputed: {pair_text(pair)}")
  }

  for pair in panel.rarely_compared(fewer_than: 2) {
    Console.print("Rarely compared: {pair_text(pair)}")
  }
}
