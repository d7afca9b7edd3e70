1 rectangle 3000 400
2 rectangle 2200 700
3 rectangle 600 1500
4 circle 2000
