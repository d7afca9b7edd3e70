1 circle 320
