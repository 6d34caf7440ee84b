# Notes

## Open questions about the spec
- **What is a turn?** Here it's one stop to listen. All the songs of one stop count as heard at
  once, and no others do.
- **Must a record be in a group at every moment?** Here it starts out unplaced, so that setting it
  aside is always the learner's own act. The map can't be handed in while any record is unplaced.

## Rules that must always hold
1. One bird never sings from two places on the same turn.
2. Records that I heard at once are never in one territory, and nothing else is refused. So I can
   always give the true answer.
3. When I hand in my map, each record is in exactly one territory, or I set it aside myself.
4. A migrant sings on one morning only.
5. A song is plotted near where the bird really was.
6. Every split or merger is shown with the records behind it, and the mistakes add up to the
   difference between my count and the real one.
7. Nothing tells me who sang a record until I've handed in my map.
