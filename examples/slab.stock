128 2x8 red
