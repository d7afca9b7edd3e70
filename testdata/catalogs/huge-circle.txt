1 circle 2147483647
