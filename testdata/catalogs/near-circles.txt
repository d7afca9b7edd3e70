9 circle 320
7 circle 400
4 circle 320
8 circle 61
2 circle 60
