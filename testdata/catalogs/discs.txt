1 rectangle 1500 400
2 circle 320
3 circle 900
4 circle 1300
