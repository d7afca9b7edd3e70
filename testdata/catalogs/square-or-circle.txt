1 rectangle 320 320
2 circle 362
3 rectangle 900 1500
