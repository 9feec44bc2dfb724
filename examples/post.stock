1 1x2 red
