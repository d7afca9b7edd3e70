101 rectangle 1060 460
201 circle 560
