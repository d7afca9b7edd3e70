# An old Mac's file.1 circle 9002 circle 800