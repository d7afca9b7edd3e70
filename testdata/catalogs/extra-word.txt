1 rectangle 5 5 5
