# Reviews

## 2027-01-08, after `cancel` was added
**No bug was found.**

Tried on the built program:
- 1,167 random diaries against a separate model, with revisions, drops, amounts and approvals by size, damage, discards, cancellations, impossible lines, `--week`, `--if-approved` and `--for`. `rework`, `stock`, `cards`, the complete outfits and the refused line all matched. In the 322 with no second approval, the trackers agreed and `stages` matched too. After a revision, the old tracker was only checked for running without an error.
- Cancelling finished pieces, to 0, twice, in the middle of a revision and after `--week`. Malformed and huge numbers, and keywords as names.
- A diary that's empty, doubled, cut short, in another encoding, behind a link or piped in. A report fed back in, a full disk, and stray Python files in the working folder.
- Seasons of up to 3,000 outfits, with hundreds of sizes or parts.

### For the owner to decide
The first five follow from README.md or NOTES.md, but could hurt.

1. **`cancel` can throw finished outfits away while others aren't started, with no warning.** With 5 on order and only numbers 4 and 5 finished, `cancel M 2` takes the complete outfits from 2 to 0, and all 3 that are left have to be made from new material. The ticket asks for this. Yet finished pieces otherwise go together whatever their numbers, so the workshop has no other reason to sew from 1 up.
2. **A cancelled piece's trimmings can't be salvaged unless a revision has listed them.** `cancel M 3` at the end of the example loses 540 galão, 72 pedra, 30 pluma-ouro and 48 pluma-azul. No report shows the loss, and an `undo` above the line is refused.
3. **If a revision has listed them, `cancel` is refused,** though the ticket has it discard each started piece. At the end of the example's week 3, `cancel P 30` is accepted, but `cancel P 31` exits with 1 and names `saia P 50`. So those pieces still have to be looked up by hand. This is the open question in NOTES.md.
4. **A `#` with spaces around it still cuts a step short.** `permanent step tingir cor # 12: 5 tinta` is read as taking no tinta. A revision to `cor # 47` sends nothing back, and the pieces in the old color count as finished.
5. **Some slips still give wrong figures with exit 0.**
   - A forgotten colon is missed before `1.500 cetim` or a misspelled material. A revision with `permanent step corte 1.500 cetim` and `step plumas 8 plumas` gives up every cut skirt, and `stock` then needs no cetim or pluma for their replacements.
   - With `for GG:` in place of `for G:` in the example's `prova`, `cards --if-approved prova --for G` shows the short G skirts as `80 of 80` under `prova`.
   - Approving a revision with `part sia` for `saia` adds a part, and takes 5 complete outfits to 0 with nothing sent back.
6. **`compare` is slow for a whole parade,** though not for the spec's hundreds of matching costumes. 600 outfits of 8 parts in 6 sizes take 0.5 s for 52 weeks. For 40 weeks, 800 outfits of 6 parts that each have their own size take 19 s. 3,000 outfits in 30 wings, each with 6 parts and 5 sizes of its own, take 70 s. The other commands take about 2 s at most.

## 2027-01-08, a second review
**One minor bug was found, in the old tracker's figures.** None was found in the command's own answers.

Tried on the built program, where the first review didn't look:
- The old tracker after revisions, in 800 random diaries against a piece-by-piece model. None failed to run. Its outfits, pieces sent back and stage counts matched README.md in all 400 whose steps kept their names and order. The other 400 renamed, added, removed or moved steps, or dropped the part, and those show the bug. Its shortages weren't modelled.
- Starting it through a link, with no environment, with stray Python settings, with closed streams, without main.foreign, and 24 times at once. Odd file names, and wrong or repeated options.
- 800 outfits written a piece and a step at a time, in 180,000 lines, and with 365 revisions. `compare` and `stages` took at most 14 s, and the others 3 s.

### The bug: once a step is renamed, added or moved, the old tracker doesn't answer as README.md says
README.md says that it "still counts finished pieces of the earlier design", and sends back every half-made piece "and no finished one". Someone who reads `compare` by that table is misled. Add this to the example diary:

    week 7
    design bainha
      part saia
        permanent step corte: 150 cetim
        step costura: 12 linha
        step bordado penas: 180 galão, 5 linha
        step bainha: 4 linha
    approve bainha
    week 8
    approve asas

| Old column of `compare`, for P, M and G | Right by README.md | Printed |
|-|-|-|
| Week 7, complete outfits | 80, 140 and 80, which were finished to the earlier design | 0, 0 and 0, so the trackers seem to agree |
| Week 8, skirts sent back | None, since no skirt is half made | 80, 140 and 80, which it counts as complete too |

- Keeping `barra` and adding a step after it does the same.
- It can count outfits that were never finished. Order 10 of a single part with the steps `corte`, `plumas` and `barra`, do the first two on all 10, and approve a revision that swaps the last two. It should have 0 complete outfits, and prints 10.
- `stages` can lose pieces. After the example's week 2, approve the first design's `saia` with `corte` renamed to `molde`. The 80 G skirts that are only cut are still in the workshop, and `compare` has the old tracker send them back. But `stages` shows 0 at every stage for `saia G`.

### For the owner to decide
These follow from README.md or NOTES.md, but could hurt. Each exits with 0 and no warning. The first review's points still stand.

1. **A `#` in a design's name turns an approval for one size into one for all.** Rename the example's `mais-brilho` to `brilho #2` or `brilho#2`, and add `approve brilho #2 for G`. The `for G` is read as a comment, so 300 headdresses are sent back, and not 80.
2. **A size that's ordered late can be complete with parts missing.** Add `for P M G`, which is every size so far, to the example's approvals of `arara-azul` and `asas`. Then `order GG 10` at the end, and make its headdresses. `compare` shows 10 complete GG outfits with no skirt or back piece, and `stock` needs nothing for those.
3. **A later plain approval takes a fitting back.** After `approve prova for G`, cut the 80 G skirts again at 180 cm. Then approve a new embroidery for all sizes, copied from `asas` and so without the `for G` line. The 80 new skirts are given up, and G is back at the length that was too short.
4. **A stray capital in a step gives good pieces up.** It's refused only in parts and sizes. With `Corte` for `corte` in the example's `prova`, `rework --if-approved prova` gives up all 300 skirts, and not 80.
