101 rectangle 1060 460
102 rectangle 400 2200
201 circle 560
