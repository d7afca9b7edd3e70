0 rectangle 7 7
9 rectangle 2147483647 1
