7 rectangle 1000 400
