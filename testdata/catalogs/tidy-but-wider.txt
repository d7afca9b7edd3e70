0 circle 7
9 rectangle 2147483647 2
