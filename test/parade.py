#!/usr/bin/env python3
"""Times the built program on a whole parade, whose every piece is finished and then sent back."""
import time

from program import rows, save

SECONDS = 20


def parade(wings, parts, sizes, outfits, week_count):
    """Each wing has parts and sizes of its own. The work takes half the weeks, and revisions the rest."""
    lines = ["material satin cm", "trimming white each", "trimming gold each"]
    weeks = [[] for _ in range(week_count)]
    weeks[0].append("receive 900000000 satin, 900000000 white")
    work, revisions = [], []
    for wing in range(wings):
        own_parts = [f"part{wing}-{part}" for part in range(parts)]
        own_sizes = [f"size{wing}-{size}" for size in range(sizes)]
        for plume in ["white", "gold"]:
            lines.append(f"design {plume}{wing}")
            for part in own_parts:
                lines += [f"part {part}", "permanent step cut: 100 satin", f"step plumes: 6 {plume}"]

        weeks[0] += [f"order {size} {outfits}" for size in own_sizes]
        weeks[0].append(f"approve white{wing} for {' '.join(own_sizes)}")
        work += [f"work {part} {size} 1-{outfits} cut plumes" for size in own_sizes for part in own_parts]
        revisions += [f"approve gold{wing} for {size}" for size in own_sizes]

    half = week_count // 2
    for start, entries in [(0, work), (half, revisions)]:
        for at, entry in enumerate(entries):
            weeks[start + at * half // len(entries)].append(entry)

    for number, entries in enumerate(weeks, 1):
        lines += [f"week {number}"] + entries
    save(lines)


def timed(command):
    """Returns the report's rows, and the seconds that it took."""
    start = time.monotonic()
    return rows(command), time.monotonic() - start


for wings, sizes, outfits in [(30, 5, 20), (1, 800, 1)]:
    parade(wings, 6, sizes, outfits, week_count=40)
    report, seconds = timed("compare")
    last_week = report[max(at for at, row in enumerate(report) if row.startswith("Week")):]
    assert sum(row.endswith(f" {outfits} 0 -{outfits}") for row in last_week) == wings * sizes
    assert sum(row.endswith(f" 0 {outfits} +{outfits}") for row in last_week) == wings * sizes * 6
    assert seconds < SECONDS, f"compare took {seconds:.0f} s for {wings} wings of {sizes} sizes"

# Following a diary is work in proportion to its lines and pieces, and `rework` does little else. No
# report may cost much more than that, however the pieces are spread over wings, parts and sizes.
# The last two also take the old tracker through the diary, which is about four times the work.
for shape in [(1, 6, 1, 10000), (1, 6, 8000, 1), (1, 200, 200, 1), (60, 6, 5, 40)]:
    parade(*shape, week_count=2)
    _, plain = timed("rework")
    assert plain < SECONDS, f"rework took {plain:.0f} s for {shape}"
    for command, factor in [("stock", 4), ("cards", 4), ("compare", 16), ("stages", 16)]:
        _, seconds = timed(command)
        assert seconds < factor * (plain + 0.5), f"{command} took {seconds:.0f} s for {shape}"
