R = red
B = blue
--- bottom
RRRRRRB
--- top
RRRRRRB
