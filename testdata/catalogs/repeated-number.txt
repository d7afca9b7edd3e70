7 circle 5
1 circle 6
7 circle 9
