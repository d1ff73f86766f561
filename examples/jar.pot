# All lengths are in millimeters.
name Harvest jar
symmetry 6

# Each point is a height and a diameter.
point 0 76
point 45 138
point 95 170
point 128 160
point 146 116
point 160 84
point 182 74
point 210 92

# Each stamp has a name, a shape and a size.
stamp flower rosette 16x16
stamp willow leaf 9x18
stamp tooth triangle 9x8
stamp seed dot 4x4
