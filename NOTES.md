# Notes

## Open questions
- **Does "keeps the materials store" mean that the Python store stays in use?** It's read that way. The command has no stock figures of its own, and asks the Python store for them.
- **Do the spec's three rules bind the old tracker too?** They're read as binding the command alone. The old tracker's revision handling breaks them, which is why it's replaced, and the comparison shows where.
- **Can a trimming be saved from under a step that can't be undone,** such as stones under varnish? It's assumed that it can't.
- **Should trimmings that are waiting to come off reduce a shortage?** They don't, since they aren't stock yet and may be damaged on the way. They're shown beside it.

## Rules that must always hold
1. An outfit counts as complete only when all its pieces are finished, in one size, to the approved design.
2. Salvaged trimmings return to stock exactly once, and only after their removal is recorded.
3. A revision never sends back a piece that hasn't reached the changed step.
4. Nobody undoes more than a revision needs, and no piece is given up while it could be reworked.
5. Nobody sews on to a piece that's waiting to be undone, or is told to undo a permanent step.
6. The store never gives out what it doesn't have.
