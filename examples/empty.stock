# no bricks yet
