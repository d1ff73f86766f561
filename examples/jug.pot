name Flowered jug

point 0 90
point 50 140
point 90 150
point 140 112
point 175 88
point 205 98

stamp flower rosette 18x18 depth 1.5
stamp willow leaf 9x16
stamp tooth triangle 9x8
stamp seed dot 4x4

# The handle joins the wall at these two heights.
plain 48 62
plain 168 182

# Flowers go around the belly, and nowhere else.
ring flower 85 count 18

# Seeds may only border them, and teeth are kept for the foot and the lip.
only seed 62 104
only tooth along 0 30
only tooth 182 205
