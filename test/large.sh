#!/bin/sh
# The largest pot, with several small stamps. The wheel has to list every ring that's drawn.
set -eu

cat > large.pot <<END
point 0 600
point 900 2000
point 1700 700
point 2000 900
stamp seed dot 4x4
stamp tooth triangle 9x8
stamp flower rosette 16x16
stamp willow leaf 9x18
END
"$PROGRAM" large.pot out > plan.txt

rings=$(grep -cE '^ *[0-9]+  ' plan.txt)
test "$rings" -gt 100
test "$(grep -c '<g id="ring' out/pot.svg)" = "$rings"
test "$(grep -cE '>(seed|tooth|flower|willow)</text>' out/wheel.svg)" = "$rings"

# The same pot with a layout, some of it more than 2000 mm along the wall.
cat >> large.pot <<END
plain 300 400
only seed 0 1500
ring flower 900 count 210
ring flower along 2400 count 66
END
"$PROGRAM" large.pot out > plan.txt
test "$(grep -cE '^ *[0-9]+  ' plan.txt)" -gt 100
test "$(grep -cE '^ *[0-9]+  flower ' plan.txt)" = 2
grep -qE ' flower +66 .* 2400\.0 ' plan.txt

# One more ring leaves no room for a bridge, and only those two are blamed.
echo 'ring flower along 2420 count 60' >> large.pot
code=0
"$PROGRAM" large.pot refused 2> error.txt || code=$?
test "$code" = 1
grep -q '^bands: large.pot: line 12, line 13: ' error.txt
test ! -e refused

# The same pot with every stamp turned. The table, the picture and the wheel have to agree.
grep '^point' large.pot > turned.pot
cat >> turned.pot <<END
stamp seed dot 4x4 turn 45
stamp tooth triangle 9x8 turn 180
stamp flower rosette 16x16 turn 22
stamp willow leaf 9x18 turn -30
END
"$PROGRAM" turned.pot out > plan.txt
for turn in 45 180 22 -30; do
  rings=$(grep -cE "^ *[0-9]+  .* $turn\$" plan.txt)
  test "$(grep -c ", turned $turn°</text>" out/pot.svg)" = "$rings"
  test "$(grep -c ", turned $turn°</text>" out/wheel.svg)" = "$rings"
done

# The widest plate. The usual view hides every ring, so each is drawn and labeled from below.
printf 'point 0 100\npoint 60 2000\nstamp seed dot 4x4\nstamp willow leaf 5x11 turn 60\n' > plate.pot
"$PROGRAM" plate.pot out > plan.txt
rings=$(grep -cE '^ *[0-9]+  ' plan.txt)
test "$rings" -gt 50
test "$(grep -c '<g id="below' out/pot.svg)" = "$rings"
test "$(sed -n '/From below/,$p' out/pot.svg | grep -c ' × ')" = "$rings"
