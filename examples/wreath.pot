name Wreathed vase
symmetry 8

point 0 86
point 55 140
point 100 148
point 150 108
point 180 92
point 205 102

# One stamp can be listed twice, to be held two ways.
stamp willow leaf 9x16 turn 30 depth 1.2
stamp sallow leaf 9x16 turn -30 depth 1.2
stamp tooth triangle 6x9
stamp fang triangle 6x9 turn 180
stamp berry dot 4x4

# The wreath goes around the belly: two rings of slanting leaves, with berries between them.
ring sallow along 76 count 32
ring berry along 90 count 64
ring willow along 104 count 32

# Teeth stand on the foot, and hang point down from the lip.
only tooth along 0 16
only fang 188 205
