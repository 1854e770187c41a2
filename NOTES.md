# Notes

## Rules that must always hold
These bind the command, and not the old tracker, whose revision handling breaks the first three.

1. An outfit counts as complete only when all its pieces are finished, in one size, to the design that's approved for that size.
2. Salvaged trimmings return to stock exactly once, and only after their removal is recorded. So a discard, lost or not, returns nothing.
3. A revision never sends back a piece that hasn't reached a changed step. If it leaves a size's steps and amounts as they were, it sends back none of that size's pieces.
4. Nobody undoes more than a revision needs, and no piece is given up while it could be reworked.
5. Nobody sews on to a piece that's waiting to be undone, or is told to undo a permanent step.
6. The rework list has each piece that's sent back once, and no other.
7. Trimmings that are listed to be salvaged never leave with a discarded piece unless its line says `lost`.
8. The store never gives out what it doesn't have. Work takes just what goes on to the pieces, and no more comes back than went out.
9. A line changes just what it names. An approval names the parts that its design sets, in the sizes that it covers, so no other size's steps, rework, needs or complete outfits change. A `cancel` names one size's order, and each part's pieces with the numbers that it takes off.
10. No piece in the workshop has a number beyond its size's order.
11. No size gets past its first week without a part that all sizes from earlier weeks have, unless an approval drops it.

## Other rules

### Revisions
- A step has changed for a size if its name, pattern, permanence, place in the order or that size's amounts have. The order in which the amounts are listed doesn't count, and nor does whether they're on the step's line or a `for` line.
- A piece matches a design by its steps, whichever revision it was made under. So approving an earlier design again takes the pieces that still match it off the rework list.
- Whether a step can be undone goes by the design that it was done under, even if a revision changes its permanence.
- A new last step sends nothing back, but finished pieces aren't complete until they have it.
- Work follows the design that's approved at its line, so work to an earlier design has to be written above the approval.
- Every started piece of a dropped part is given up, in the sizes that it's dropped for.

### Salvage
- Nothing is salvaged from under a permanent step.
- A piece that's given up is undone only as far as its deepest trimming that can be reached. It stays on the list until it's discarded or has no steps left.
- Trimmings that no revision has sent back aren't salvaged. A botched or cancelled piece is discarded with them on it.

### Orders and sizes
- `cancel` takes the highest numbers even if they're finished and lower ones haven't been started. It takes the pieces of a dropped part too, and one whose steps have all been undone.
- A size that has never been ordered has 0 on order. So cancelling it, or a size in the wrong case, is refused only in the weeks followed.
- A size has just one first week, even if it's cancelled to 0 and ordered again.
- A second wing's sizes are late sizes like any others. So if they're first ordered in a later week than the only earlier wing, each of that wing's parts has to be dropped for them.
- A plain `drop` covers a size that's ordered later, even if every earlier size has since been given the part again. So that size isn't refused, and goes without the part.

### Reports
- Finished pieces of one size go together whatever their numbers.
- A shortage is measured against finishing the whole order. Trimmings that are waiting to come off aren't stock, so they're shown beside it and don't reduce it.
- Reports list parts in the order that they were first approved, for any size, and sizes in the order that they were first ordered.
- `cards` names the design of the latest approval that counts, even if that left the size's steps as they were.

### Reading the diary and the options
- A line ends at any of Unicode's line breaks, such as LF, CR or both, and so does a comment.
- Any kind of space separates words, and invisible characters, such as a soft hyphen, are ignored. Outside a comment, a control character or a mark that changes the text's direction is refused.
- Only a line's first `#` is checked, so a comment can have others, spaced in any way.
- In looking for a forgotten colon, a whole number is any run of digits, with or without a `+`. So 0 is one, and `1.5` and `-2` aren't. A step's name isn't a part of its pattern.
- Names and patterns are case-sensitive.
- In looking for a stray capital, case goes by Unicode's default rules, so `ß` matches `ss`. Accents count, so `unico` and `Único` are two names. A part isn't compared with a size.
- In the diary, spaces separate the sizes after `for`, and a comma among them is refused. In `--for`, only commas do, so a space there is a part of the name. As with any option, a second `--for` replaces the first.
