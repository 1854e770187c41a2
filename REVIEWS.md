# Reviews

## 2027-01-08, after `cancel` was added
**No bug was found.**

Tried on the built program:
- 1,167 random diaries against a separate model, with revisions, drops, amounts and approvals by size, damage, discards, cancellations, impossible lines, `--week`, `--if-approved` and `--for`. `rework`, `stock`, `cards`, the complete outfits and the refused line all matched. In the 322 with no second approval, the trackers agreed and `stages` matched too. After a revision, the old tracker was only checked for running without an error.
- Cancelling finished pieces, to 0, twice, in the middle of a revision and after `--week`. Malformed and huge numbers, and keywords as names.
- A diary that's empty, doubled, cut short, in another encoding, behind a link or piped in. A report fed back in, a full disk, and stray Python files in the working folder.
- Seasons of up to 3,000 outfits, with hundreds of sizes or parts.

### For the owner to decide
The first five follow from README.md or NOTES.md, but could hurt.

1. **`cancel` can throw finished outfits away while others aren't started, with no warning.** With 5 on order and only numbers 4 and 5 finished, `cancel M 2` takes the complete outfits from 2 to 0, and all 3 that are left have to be made from new material. The ticket asks for this. Yet finished pieces otherwise go together whatever their numbers, so the workshop has no other reason to sew from 1 up.
2. **A cancelled piece's trimmings can't be salvaged unless a revision has listed them.** `cancel M 3` at the end of the example loses 540 galão, 72 pedra, 30 pluma-ouro and 48 pluma-azul. No report shows the loss, and an `undo` above the line is refused.
3. **If a revision has listed them, `cancel` is refused,** though the ticket has it discard each started piece. At the end of the example's week 3, `cancel P 30` is accepted, but `cancel P 31` exits with 1 and names `saia P 50`. So those pieces still have to be looked up by hand. This is the open question in NOTES.md.
4. **A `#` with spaces around it still cuts a step short.** `permanent step tingir cor # 12: 5 tinta` is read as taking no tinta. A revision to `cor # 47` sends nothing back, and the pieces in the old color count as finished.
5. **Some slips still give wrong figures with exit 0.**
   - A forgotten colon is missed before `1.500 cetim` or a misspelled material. A revision with `permanent step corte 1.500 cetim` and `step plumas 8 plumas` gives up every cut skirt, and `stock` then needs no cetim or pluma for their replacements.
   - With `for GG:` in place of `for G:` in the example's `prova`, `cards --if-approved prova --for G` shows the short G skirts as `80 of 80` under `prova`.
   - Approving a revision with `part sia` for `saia` adds a part, and takes 5 complete outfits to 0 with nothing sent back.
6. **`compare` is slow for a whole parade,** though not for the spec's hundreds of matching costumes. 600 outfits of 8 parts in 6 sizes take 0.5 s for 52 weeks. For 40 weeks, 800 outfits of 6 parts that each have their own size take 19 s. 3,000 outfits in 30 wings, each with 6 parts and 5 sizes of its own, take 70 s. The other commands take about 2 s at most.
