5 1x2 red @ 0.10
2 1x2 red @ 0.04
20 1x1 red @ 0.06
