999 1x1 red @ 0.05
999 1x2 red @ 0.07
999 1x3 red @ 0.09
999 1x4 red @ 0.11
999 1x6 red @ 0.15
999 1x8 red @ 0.19
999 2x2 red @ 0.11
999 2x3 red @ 0.15
999 2x4 red @ 0.19
999 2x6 red @ 0.27
999 2x8 red @ 0.35
