1 circle 5

2 hexagon 5
