#!/bin/sh
# The largest pot, with several small stamps. The wheel has to list every ring that's drawn.
set -eu

cat > large.pot <<END
point 0 600
point 900 2000
point 1700 700
point 2000 900
stamp seed dot 4x4
stamp tooth triangle 9x8
stamp flower rosette 16x16
stamp willow leaf 9x18
END
"$PROGRAM" large.pot out > plan.txt

rings=$(grep -cE '^ *[0-9]+  ' plan.txt)
test "$rings" -gt 100
test "$(grep -c '<g id="ring' out/pot.svg)" = "$rings"
test "$(grep -cE '>(seed|tooth|flower|willow)</text>' out/wheel.svg)" = "$rings"
