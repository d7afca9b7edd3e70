# Stock
10	rectangle	1200 500  # flat

9 rectangle 480 1250
0 circle 560