#!/bin/sh
# Runs the built program, $PROGRAM, on the example diary.
set -e
here=$(dirname "$0")
"$PROGRAM" compare "$here/../examples/araras.diary" > compared
diff "$here/../examples/araras.compared" compared

# The fitting in README.md.
"$PROGRAM" rework "$here/../examples/araras.diary" --if-approved prova --for G > fitting
grep -qxF "Started pieces: 820 to continue, 0 to rework, 80 to give up." fitting

# The dancers who drop out in README.md.
{ cat "$here/../examples/araras.diary"; echo "cancel M 3"; } > fewer
"$PROGRAM" cards fewer > cards
grep -qxF "saia      M     asas           137 of 137  150 cetim, 21 linha, 180 galão" cards
