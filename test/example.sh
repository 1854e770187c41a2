#!/bin/sh
# Runs the built program, $PROGRAM, on the example diary.
set -e
here=$(dirname "$0")
"$PROGRAM" compare "$here/../examples/araras.diary" > compared
diff "$here/../examples/araras.compared" compared

# The fitting in README.md.
"$PROGRAM" rework "$here/../examples/araras.diary" --if-approved prova --for G > fitting
grep -qxF "Started pieces: 820 to continue, 0 to rework, 80 to give up." fitting

# The renamed last step in README.md.
cat "$here/../examples/araras.diary" - > renamed <<END
week 7
design bainha
  part saia
    permanent step corte: 150 cetim
    step costura: 12 linha
    step bordado penas: 180 galão, 5 linha
    step bainha: 4 linha
approve bainha
week 8
approve asas
END
"$PROGRAM" compare renamed | sed -n '/^Week 7/,$p' | tr -s ' ' > weeks
grep -qxF " M 0 0" weeks
grep -qxF " M 140 140" weeks
grep -qxF " saia M 140 0 -140" weeks

# The dancers who drop out in README.md.
{ cat "$here/../examples/araras.diary"; echo "cancel M 3"; } > fewer
"$PROGRAM" cards fewer > cards
grep -qxF "saia      M     asas           137 of 137  150 cetim, 21 linha, 180 galão" cards
