1 rectangle 10.5 5
