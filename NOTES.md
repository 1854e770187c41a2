# Notes

## Open questions
None.

## Rules that must always hold
These bind the command, and not the old tracker, whose revision handling breaks rules 1, 2, 3 and 14.

1. An outfit counts as complete only when all its pieces are finished, in one size, to the design that's approved for that size.
2. Salvaged trimmings return to stock exactly once, and only after their removal is recorded.
3. A revision never sends back a piece that hasn't reached the changed step.
4. Nobody undoes more than a revision needs, and no piece is given up while it could be reworked.
5. Nobody sews on to a piece that's waiting to be undone, or is told to undo a permanent step.
6. The store never gives out what it doesn't have.
7. Work takes from the store just what goes on to the pieces, and no more comes back than went out.
8. An approval changes just the cards that its design sets, and a line changes just the pieces that it names. A `cancel` names each part's pieces with the numbers that it takes off.
9. The rework list has each piece that's sent back once, and no other.
10. Trimmings that are listed to be salvaged never leave with a discarded piece unless its line says `lost`.
11. A discard, lost or not, returns nothing to stock.
12. A diary with no `for`, if it's accepted, gives the same reports as it did before sizes had their own cards.
13. An approval for some sizes changes no other size's steps, rework, needs or complete outfits.
14. A revision that leaves a size's steps and amounts as they were adds none of its pieces to the rework list.
15. A cancellation changes no other size's order, and no piece whose number is still ordered.
16. No piece in the workshop has a number beyond its size's order.
17. No size gets past its first week without a part that all sizes from earlier weeks have, unless an approval drops it.
18. The checks on `#` and on late sizes only refuse. A diary that passes them gives the same reports as it would without them.

## Other rules
- The command has no stock figures of its own, and asks the Python store for them.
- Nothing is salvaged from under a permanent step.
- Nothing is salvaged from a botched piece, unless a revision has sent it back too. It's discarded with all that's on it.
- Trimmings that are waiting to come off aren't stock, and don't reduce a shortage. They're shown beside it.
- A step has changed for a size if its name, pattern, permanence, place in the order or that size's amounts have. The order in which the amounts are listed doesn't count, and nor does whether they're on the step's line or a `for` line.
- Whether a step can be undone goes by the design that it was done under, even if a revision changes its permanence.
- A piece matches a design by its steps, whichever revision it was made under. So approving an earlier design again takes the pieces that still match it off the rework list.
- A new last step sends nothing back, but finished pieces aren't complete until they have it.
- Finished pieces of one size go together whatever their numbers.
- Work follows the design that's approved at its line, so work to an earlier design has to be written above the approval.
- `undo` is refused unless the rework list has that step next, which catches a removal that's written twice.
- A piece that's given up is undone only as far as its deepest trimming that can be reached. It stays on the list until it's discarded or has no steps left.
- Every started piece of a dropped part is given up, in the sizes that it's dropped for.
- Reports list parts in the order that they were first approved, for any size, and sizes in the order that they were first ordered.
- `cards` names the design of the latest approval that counts, even if that left the size's steps as they were.
- `cancel` takes the highest numbers even if they're finished and lower ones haven't been started.
- A cancelled piece goes as in a plain `discard`, so trimmings that no revision has sent back go with it. That includes the pieces of a dropped part, and one whose steps have all been undone.
- `cancel` has no `lost`, since a `discard ... lost` above it names just the pieces whose trimmings really went.
- A size that has never been ordered has 0 on order. So cancelling it, or a size in the wrong case, is refused only in the weeks followed.
- A size has just one first week, even if it's cancelled to 0 and ordered again.
- A plain `drop` covers a size that's ordered later, even if every earlier size has since been given the part again. So that size isn't refused, and goes without the part.
- A shortage is measured against finishing the whole order.
- The first line that can't have happened stops the command, with its number and no report. Weeks after `--week` have to be readable, but aren't followed.
- A line ends at any of Unicode's line breaks, such as LF, CR or both, and so does a comment.
- Any kind of space separates words, and invisible characters, such as a soft hyphen, are ignored. Outside a comment, a control character or a mark that changes the text's direction is refused.
- In looking for a forgotten colon, a whole number is any run of digits, with or without a `+`. So 0 is one, and `1.5` and `-2` aren't. A step's name isn't a part of its pattern.
- In the diary, spaces separate the sizes after `for`, and a comma among them is refused. In `--for`, only commas do, so a space there is a part of the name. As with any option, a second `--for` replaces the first.
- Only a line's first `#` is checked, so a comment can have others, spaced in any way.
- Names and patterns are case-sensitive.
- In looking for a stray capital, case goes by Unicode's default rules, so `ß` matches `ss`. Accents count, so `unico` and `Único` are two names. A part isn't compared with a size.
