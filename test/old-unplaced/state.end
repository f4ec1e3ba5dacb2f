
1735275552 2068 6 2 1871
