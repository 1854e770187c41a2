# Costumes Changed Halfway

A carnival workshop sews hundreds of matching costumes while the designer is still changing them. This command reads the workshop's diary of designs, orders and work. It decides which half-made pieces can **continue**, which need **rework**, and which can only **give up** their trimmings.

It takes that job over from the workshop's old Python tracker, in tracker/. It keeps its stock in that tracker's materials store, and can set the two trackers' answers side by side.

## Running it
You need Python 3.11 or later and a C compiler. Build the command, and ask for the example diary's rework list at the end of week 3:

    stet build
    tmp/main rework examples/araras.diary --week 3

It prints:

    Started pieces: 370 to continue, 150 to rework, 100 to give up.

    Part      Size  Numbers  Fate     What to do                To salvage
    saia      P     1-50     rework   undo barra, undo bordado  10000 galão
    saia      M     1-40     rework   undo barra, undo bordado  8000 galão
    saia      M     41-70    rework   undo bordado              6000 galão
    cocar     M     1-30     rework   undo plumas               240 pluma-azul
    costeiro  P     1-40     give up  undo plumas, discard      800 pluma-azul
    costeiro  P     41-60    give up  discard
    costeiro  M     1-25     give up  undo plumas, discard      500 pluma-azul
    costeiro  M     26-40    give up  discard

So skirts 1 to 50 in size P need two steps undone, which would free 10,000 cm of braid. The back pieces can't be saved, so they're discarded once any plumes are off. The command changes no file. To record work, add lines to the diary.

## What's proved, and what's only tested
The proofs cover the command's own decisions, whatever state the workshop is in:
- **Outfits.** A size has as many complete outfits as it has finished pieces of its scarcest part. A piece is finished when it has exactly the steps that are approved for its size.
- **Revisions.** A revision doesn't change the fate of a piece that hasn't reached the changed step. Rework goes back to the first changed step and no further, and nobody is told to undo a permanent step. Unless its part is dropped, no piece is given up that undoing could save.
- **The rework list.** It has each piece that doesn't match the approved design once, with its fate and the steps to undo, and no other piece. An approval adds no piece that hasn't reached the changed step, or whose size's steps and amounts it leaves as they were.
- **Approvals.** An approval puts its design's steps and name in force for the parts that it sets, in the sizes that it covers, and changes no order or piece. Other parts keep their steps. Other sizes keep their steps, rework and complete outfits, and as many of their pieces still need each step.
- **Orders.** Only `order` and `cancel` change an order, by their own number and in their own size. A `cancel` removes just the pieces with the numbers that it takes off, and changes no approved design. No piece has a number beyond its size's order.
- **Late sizes.** A week isn't accepted if a size that's new in it ends without a part that every size from earlier weeks then has, unless an approval has dropped that part for it.
- **Lines about pieces.** The checks on `work`, `undo`, `discard` and `cancel` accept a line just when it meets [its condition](#lines-that-cant-have-happened), unless the store is short or a total is too large to count. An accepted line makes its change to every piece that it names, and to no other.
- **Salvage.** A piece with trimmings listed to salvage keeps all its steps, except on an `undo` or a line that says `lost`. For each `undo`, the store is told once to take back the trimmings that came off, less the damage, and nothing else comes back.
- **Stock.** The store is told to book each delivery in full, and to give out just what goes on to the pieces. What has come back and what's still on the pieces never add up to more than went out.

That there's enough in stock is checked on every call: nothing is issued until the Python store has said that it has enough.

These jobs are **only tested**:
- Reading the diary and the options is only tested. That includes the slips that are refused, finding a design by its name and working out each size's steps from the `for` lines.
- So is following the diary: that each line is taken once, in order and as it's written, and that the command stops just when one is refused and names the right line, piece and step.
- So is the rest of the late-size check: that it refuses no other week, and which line, size and part it names.
- So are the amounts that are needed, short or to be salvaged, and the count of the pieces that have each fate.
- So is putting the reports together, which includes the comparison, the totals in `cards`, which rows there are and their order, printing and the exit codes.
- So is all of the Python, which includes the store's arithmetic and the old tracker's answers, and so is what the old tracker is told.

The tests include random diaries, which are checked against a plain model of the workshop and of the old tracker. To run everything, use `stet prove --thorough` and `stet test --thorough --scripts`.

## Commands and options
Each command takes a diary, as in `tmp/main stock examples/araras.diary`.

| Command | Prints |
|-|-|
| `rework` | The pieces that are sent back, the steps to undo, in order, and what that would salvage |
| `stock` | Each material's stock, what finishing the order needs, what's short, and what's still to come off |
| `cards` | For each part of each ordered size's outfit, the design in force, how many pieces are finished, and what one piece takes |
| `compare` | Both trackers' complete outfits by size, rework lists and shortages, for each week |
| `stages` | The old tracker's count of the pieces at each stage |

`--week N` stops at the end of that week. Later weeks are still read, but aren't followed. With `--if-approved DESIGN`, `rework`, `stock` and `cards` answer as if that draft had just been approved, and `--for G,GG` tries it in just those sizes.

| Exit code | Why |
|-|-|
| 1 | The diary is refused or lacks the named design, or `--for` repeats a size or names one that isn't ordered in the weeks followed. |
| 2 | The file can't be read, or an option is wrong, such as a `--for` with an empty name or no `--if-approved`. |
| 3 | Output was lost. |

## The diary
The diary is UTF-8 text, in the order that things happened. A name is one word, indenting is optional, and `#` begins a comment. Materials and designs can be written anywhere before their first use.

| Line | Meaning |
|-|-|
| `material cetim cm` | A material and its unit. Quantities are whole numbers, so choose a small unit. |
| `trimming pluma un` | A material that can be salvaged |
| `design asas` | Begins a design or a revision, which lists just the parts that it sets |
| `part saia` | Begins that part's steps, all of them and in order |
| `step bordado ondas: 200 galão, 5 linha` | A step, any words for its pattern, and any materials that one piece takes |
| `permanent step corte: 150 cetim` | A step that can't be undone, and that seals the ones beneath it |
| `for G GG: 180 cetim, 20 forro` | These sizes take these amounts in place of all of the step's own. It belongs to the nearest step above it in its part, and its sizes needn't be ordered. |
| `drop capa` | The design takes this part out of the outfit |
| `week 3` | Begins a week. The lines below have to be in one. |
| `order M 140` | Adds to a size's order. Each part's pieces in that size are numbered from 1 up to it. |
| `cancel M 3` | Takes that many outfits off the size's order, from the highest numbers down, and discards each started piece that has one of those numbers |
| `receive 900 cetim, 40 pluma` | A delivery |
| `approve asas` | Puts a design in force for every size, even one that's first ordered later. Until then it's a draft, and changes nothing. |
| `approve prova for G GG` | Puts it in force for just these sizes |
| `work saia M 1-40 corte costura` | These pieces had these steps done |
| `undo saia M 1-40 plumas damaged 7 pluma` | This step came off. Its trimmings return to stock, less any that were damaged in the whole batch. |
| `discard saia M 7` | These pieces were thrown away, and their numbers are free for replacements |
| `discard saia M 1-5 lost` | The same, and they really went with all that was on them. |

Correct a mistyped figure in its own line. In a revision, a changed figure is a change of design, so revising a permanent cut from 150 to 151 cm gives up every piece that's been cut to that figure.

### Sizes that differ
For each part and size, the latest approval that sets or drops that part and covers that size counts. So a plain `approve` replaces earlier approvals by size of the parts that it sets. Sizes may have different parts, and a size's outfits need just its own.

A piece is judged by its own size's steps alone. The example diary ends with a draft, `prova`, that cuts the G skirts longer. It would give up those 80 skirts, and not all 300:

    tmp/main rework examples/araras.diary --if-approved prova --for G

### When dancers drop out
If three dancers in size M leave, don't correct `order M 140`, but add `cancel M 3` in the week that it happened. Numbers 138 to 140 are then no longer ordered, and what their pieces took stays issued. From that line on, the reports go by the smaller order, and earlier weeks report as they did. A later `order` gives those numbers out again, as pieces that haven't been started.

A size can be cancelled down to 0. It keeps its place in the reports, and can still be named in `approve ... for` and `--for`.

## Refusals
A refusal gives a line's number, and no report. It's for the first slip in the diary or, if there's none, for the first thing that goes wrong as the weeks are followed.

### Slips
These are refused even in a draft or after `--week`:
- **A `#` that may not be a comment's.** A comment can have a line to itself. After other words, its `#` needs a space before it, and a space or the line's end after it. On a `step` line it also has to come after the colon, so a step with no materials needs its comment on another line. That refuses `approve brilho #2 for G` and `step tingir cor # 12: 5 tinta`. But `approve brilho # 2 for G` can't be told from a comment, so it **approves `brilho` for every size**. Keep `#` out of names.
- **A forgotten colon,** as in `step plumas 10 pluma`. A step with no colon can't have, in its pattern, a whole number directly followed by a material that's declared above it.
- **A stray capital,** as in `part Saia` after `part saia`. Two `part` lines can't give names that differ only in upper and lower case. Nor can the sizes in `order` and `for` lines.
- **A drop that drops nothing,** as in `drop cpa`. A `part` line above it, in any design, has to have exactly that name. A part can be dropped again.
- **A `for` line that's incomplete or repeated.** It needs a step above it in its part, a size, a colon and amounts. A step can't be given a size twice.
- **An approval for the wrong sizes.** `approve ... for` needs at least one size, each just once, and each with an `order` line above it.
- **A malformed `cancel`.** It needs just a size and a whole number from 1 up.

Other misspellings, such as `part sia` for `saia` or a wrong size in a `for` line, can't be told from a new name, and aren't caught.

### Lines that can't have happened
These are checked only in the weeks that are followed.

| Line | Its condition |
|-|-|
| `work` | Each piece is ordered, matches the approved design and needs that step next. |
| `undo` | The rework list has that step next for each piece, so a removal can't be written twice. No more is damaged than came off. |
| `discard` | Each piece has been started, and either has nothing listed to salvage or the line says `lost`. |
| `cancel` | At least that many are on order, and none of their pieces has anything listed to salvage. |

`work` is also refused if the store is short, and so is any line that makes a total too large to count.

A refusal for salvage gives the first such piece, and the step to undo next. Write its `undo` above the line, or discard it as `lost` if the trimmings really went with it. A `cancel` can't say `lost` itself.

### A size that's ordered late
Say that the skirt was approved `for P M G`, which was every size so far, and GG is ordered weeks later. The command doesn't guess which skirt GG should have. So in that same week, approve a design for GG that sets the skirt, or one that drops it. Otherwise GG's first `order` line is refused:

    size GG has no saia, which every earlier size has: approve or drop it for GG in week 7

This goes for each part that, at the end of that week, is in the outfit of every size from earlier weeks. A size at 0 counts like any other. Any approval so far that covers the new size will do, and a plain one covers them all. **A part that only some earlier sizes have isn't checked,** and nothing is if there are no sizes from earlier weeks. Look at `cards` to see that a new size has all its parts.

The check is made at the end of the size's first week, if that week is followed. So any other refusal in that week comes first, and `--if-approved` can't supply the part. Of several gaps, the message gives the earliest `order` line, and then the part that was first approved.

## The old tracker
The two trackers agree until a part is approved for a second time in some size, which the old one takes as a revision even if nothing has changed. It's given each size's own steps, and an approval by size reaches only those sizes. A `cancel` lowers its order, and it takes the pieces as ordinary discards.

It only keeps tallies, and can't tell one piece from another. So `compare` shows how many pieces each tracker sends back, and equal counts may be of different pieces.

Its tallies go by a step's **name** alone. Each is the number of pieces that have a step of that name, whatever its design, pattern or place. It takes the tally of the approved design's last step as the *finished* pieces, and the rest of the largest tally as *half made*.

| After a revision | The old tracker | The command |
|-|-|-|
| Complete outfits | Counts the pieces that it now takes as finished, whichever design they follow and whatever other steps they lack | Counts only the approved design |
| Sent back | All that it took as half made just before the approval, in each part and size that's approved, changed or not. The count then falls by one for each piece that gets the last step or is discarded. | Just the pieces that have reached the changed step |
| Trimmings | Books those on the pieces that it sends back into stock, at each approval | Books them in when their removal is recorded |
| Shortages | Budgets the pieces that it sent back as new ones, but nothing for as many as it now takes as finished | Budgets the steps to be done again, and replacements |

### When a step is renamed, added, removed or moved
While the last step keeps its name, the old tracker still counts the earlier design's finished pieces, and sends none of them back. If a revision ends with another name, its finished pieces change at once, and what it sends back changes at the part's next approval.

`stages` lists the approved design's steps. For each, it takes the largest tally among that step and the later ones, and subtracts the largest among just the later ones. So a piece that has none of those names isn't shown, though the old tracker still sends it back.

Say that 8 skirts have `corte`, 5 of them have `plumas` too, and 2 of those are finished with `barra`. Each of these revisions has the old tracker send back 6:

| The revision | `stages` shows | Old complete outfits | Sent back at the next approval |
|-|-|-|-|
| Keeps the names and their order | 3 corte, 3 plumas, 2 barra | 2 | 6 |
| Renames the last step | 3 corte, 5 plumas, 0 bainha | 0 | 8, with the finished ones |
| Renames a middle step | 6 corte, 0 pedras, 2 barra | 2 | 6 |
| Renames the first step | 0 molde, 3 plumas, 2 barra, so 3 skirts are missing | 2 | 6 |
| Adds a last step | 3 corte, 3 plumas, 2 barra, 0 fita | 0 | 8, with the finished ones |
| Adds an earlier step | 3 corte, 0 forro, 3 plumas, 2 barra | 2 | 6 |
| Removes the last step | 3 corte, 5 plumas | 5 | 3 |
| Removes a middle step | 6 corte, 2 barra | 2 | 6 |
| Removes the first step | 3 plumas, 2 barra, so 3 skirts are missing | 2 | 6 |
| Swaps the last two | 3 corte, 0 barra, 5 plumas | 5, though 3 have no `barra` | 3 |
| Swaps the first two | 0 plumas, 6 corte, 2 barra | 2 | 6 |

So renaming the example's `barra` to `bainha` takes the old tracker's complete outfits from 300 to 0. Approving `asas` again then sends back 300 finished skirts, which it also counts as complete.
