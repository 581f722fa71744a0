
2782441850 14818 24 2 4345
