
1559012200 15986 26 2 5304
