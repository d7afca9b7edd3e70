7 rectangle 1060 460
8 circle 560
7 circle 900
