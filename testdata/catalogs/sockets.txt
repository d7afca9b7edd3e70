101 rectangle 2500 500
102 rectangle 700 2200
201 circle 320
202 circle 400
