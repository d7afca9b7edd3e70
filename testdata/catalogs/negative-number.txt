-1 circle 5
