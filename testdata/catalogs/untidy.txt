9	rectangle 2147483647 1

  # A comment.
0 circle 007#another