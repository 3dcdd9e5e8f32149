trait leaf_rolling 2 1 1 1 2 5 1 2 2 1 0 3 4 0 1 4 3 2 3 2 2 2 2 4 2 3 1 3 3 NA 5 3 0 3 4 2 1 1 2 2 0 3 2 0 1 3 3 1 2 2 NA 3 3 3 4 2 1 2 1 3 1 1 4 3 5 2 5 4 5 2 1 3 4 2 4 3 0 0 4 4 0 6 3 3 2 NA 3 5 5 3 2 1 3 2 3 5 5 1 3 4 2 5 5 4 3 4 4 3 4 5 5 5 4 5 NA 5 3 3 2 6 4 3 NA 1 3 7 5 4 3 7 5 8 4 4 5 2 3 3 2 3 5 2 7 7 5 NA 3 4 2 3 7 6 6 4 6 6 4 5 4 7 8 7 4 5 5 5 2 3 NA 4 5 4 4 3 4 5 6 4 4 3 3 7 8 4 4 6 4 5 5 6 6 4 7 NA 5 5 6 5 8 2
