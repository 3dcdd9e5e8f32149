trait wilting 3 4 2 4 4 3 4 4 2 NA 3 2 3 2 2 3 2 4 3 3 2 5 NA 1 4 2 NA 3 3 3 4 4 2 3 3 2 3 2 4 2 2 3 2 3 NA 3 1 4 1 4 2 1 3 4 1 1 0 3 2 3 2 2 3 2 2 2 1 4 2 2 3 2 3 NA 3 2 2 4 1 3 4 5 2 3 3 4 5 5 3 1 3 3 1 4 2 0 4 3 4 2 3 3 0 1 1 1 3 3 1 2 3 0 2 3 3 3 3 0 3 1 1 2 3 4 2 3 2 1 4 2 0 2 2 2 5 0 1 4 3 3 3 1 1 3 2 1 2 3 2 0 0 1 2 3 2 1 2 1 2 3 1 4 0 3 2 0 NA 2 3 1 2 2 1 0 0 1 NA 1 2 2 1 0 2 0 0 0 0 1 1 0 2 1 0 2 2 2 1 2 NA 1
