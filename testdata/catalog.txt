# Sizes are in tenths of a millimetre.
101 rectangle 1060  460
102 rectangle  400 2200
103 rectangle 2600  900
104 rectangle  800 1100  # The same area as 102.
201 circle     560
202 circle    1200
