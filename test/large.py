#!/usr/bin/env python3
"""Runs each command of the built program on 20,000 outfits, which is several whole parades."""
from program import rows, save

SIZES = ["P", "M", "G", "GG"]
PARTS = ["skirt", "top", "hat"]
OUTFITS = 5000


def design(name, plume):
    lines = [f"design {name}"]
    for part in PARTS:
        lines += [f"part {part}", "permanent step cut: 100 satin", "step sew", f"step plumes: 6 {plume}"]
    return lines


lots = [f"{part} {size}" for part in PARTS for size in SIZES]
diary = ["material satin cm", "trimming white each", "trimming gold each"]
diary += design("first", "white") + design("golden", "gold")
diary += ["week 1", "approve first", "receive 6000000 satin, 360000 white"]
diary += [f"order {size} {OUTFITS}" for size in SIZES]
diary += [f"work {lot} 1-{OUTFITS} cut sew plumes" for lot in lots]
diary += ["week 2", "approve golden"]

# Every other piece is undone, which makes the rework list as long as it can be.
diary += [f"undo {lot} {number} plumes" for lot in lots for number in range(1, OUTFITS, 2)]
save(diary)

rework = rows("rework")
assert rework[0] == "Started pieces: 30000 to continue, 30000 to rework, 0 to give up."
assert len(rework) == 3 + 30000
assert "white each 360000 360000 180000 180000 0 0 180000" in rows("stock")
assert "Sent back skirt P 0 2500 +2500" in rows("compare")
assert "hat GG 0 cut, 2500 sew, 2500 plumes" in rows("stages")

# A fitting lengthens the skirts in two sizes, and is approved for just one of them.
diary += ["design fitting", "part skirt", "permanent step cut: 100 satin", "for G GG: 120 satin"]
diary += ["week 3", "approve fitting for GG"]
save(diary)

assert rows("rework")[0] == "Started pieces: 27500 to continue, 27500 to rework, 5000 to give up."
assert "skirt GG 2500 5000 +2500" in rows("compare")
assert rows("cards")[3:5] == [
    "skirt G golden 0 of 5000 100 satin, 6 gold",
    "skirt GG fitting 0 of 5000 120 satin",
]

# The dancers in size M drop out one at a time, once the white plumes are the design again.
diary += ["week 4", "approve first"] + ["cancel M 1"] * OUTFITS
diary += [f"order P {2**62}", f"cancel P {2**62 + 1000}"]
save(diary)

assert rows("rework")[0] == "Started pieces: 42000 to continue, 0 to rework, 0 to give up."
assert "white each 360000 360000 180000 180000 126000 0 0" in rows("stock")
assert "hat M 0 cut, 0 sew, 0 plumes" in rows("stages")
assert rows("cards")[1:3] == [
    "skirt P first 2000 of 4000 100 satin, 6 white",
    "skirt M first 0 of 0 100 satin, 6 white",
]
