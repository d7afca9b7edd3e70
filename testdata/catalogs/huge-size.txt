1 rectangle 5 2147483648
