
3660081009 4608 17 2 3738
