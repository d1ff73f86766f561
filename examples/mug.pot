name Fish mug
symmetry 4
gap 1.5

point 0 80
point 100 84

# A shape of your own is its corners, in any units, with y running up.
shape fish 0,5 3,8 7,10 11,9 15,6 20,10 18,5 20,0 15,4 11,1 7,0 3,2

stamp fish fish 18x10 depth 1.2
stamp wave arch 13x7
stamp bubble ring 6x6
