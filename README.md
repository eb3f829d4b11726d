# tilt
A Stet package that turns noisy, gappy readings from wall sensors into estimates of a building's tilt.
