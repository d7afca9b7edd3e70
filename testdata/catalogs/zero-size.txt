1 circle 0
