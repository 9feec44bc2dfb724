# count, size and color
4 2x4 yellow
3 2x3 yellow
4 2x2 yellow
4 1x4 yellow
6 1x2 yellow
2 1x1 yellow
1 2x3 orange
2 1x3 orange
2 1x1 black
2 2x2 light gray
