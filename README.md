# consensus
Folds partial and tied rankings into a mergeable table of pairwise preferences.
