2 1x4 red
2 1x2 red
5 1x1 blue
