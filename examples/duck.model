# A duck, facing right.
Y = yellow
O = orange
K = black

--- feet
..OOO...
........
........
..OOO...

--- belly
.YYYY...
.YYYYY..
.YYYYY..
.YYYY...

--- body
YYYYYY..
YYYYYY..
YYYYYY..
YYYYYY..

--- back
.YYYY...
YYYYYY..
YYYYYY..
.YYYY...

--- tail and neck
........
Y...YY..
Y...YY..

--- beak
........
...YYOOO
...YYOOO

--- eyes
........
...YYK..
...YYK..

--- crown
........
...YYY..
...YYY..
