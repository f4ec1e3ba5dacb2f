
2399484096 1752 8 2 1418
