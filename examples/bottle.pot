name Shouldered bottle
symmetry 5

point 0 70
point 120 150 corner
point 160 56
point 175 38
point 215 34
point 240 48

stamp lozenge diamond 12x18
stamp star star 12x12
stamp vee chevron 7x7
stamp rain drop 4x7
stamp medal rosette 40x40  # too big for this pot
