name Little cup

point 0 60
point 30 78
point 60 82

stamp willow leaf 8x14
stamp seed dot 4x4
