# Notes

## Open questions about the spec
None.

## Rules that must always hold
1. One bird never sings from two places on the same turn.
2. Records that I heard at once are never in one territory, and nothing else is refused. So I can
   always give the true answer.
3. When I hand in my map, each record is in exactly one territory, or I set it aside myself.
4. A migrant sings on one morning only.
5. A song is plotted near where the bird really was.
6. Every split or merger is shown with the records behind it, and the mistakes add up to the
   difference between my count and the real one.
7. Nothing tells me who sang a record until I've handed in my map. Before that, what I see depends
   on who sang only through my records' times and places.
8. The review never tells me that territories never sang at once when the desk would refuse to join
   two of them.
9. Each record that kept a split bird's territories apart can be selected on that bird's page.
10. Each record that a page of the review names is in its list and on its map, and can be selected.
11. A letter key does the same with Caps Lock on or off.
12. Each real territory on a page of the review shows its number.
13. A comparison shows "at once 0", or no stops, exactly when the desk would let me join the two
    territories.
14. Desk work never changes what I hear or my time, and walking never changes a placement.
15. I can't hand in my map before the walks are over.
16. r never moves a record that's already in a territory or set aside, never sets one aside, and never
    changes my count.
17. After an r that placed anything, one u gives me back exactly the map that I had.
18. Each decoy can be selected on the page of the migrant whose territory it's in. The review never
    says that a territory needs several mornings when mine had them.
19. My map is handed in only when I answer yes.
20. A letter from a to p straight after v never moves a record.

## Other rules
- A turn is one stop to listen. All the songs of one stop count as heard at once, and no others do.
- The records of one stop are numbered as the map is read, from north to south and then from west to
  east, so that their numbers don't give away a migrant or a restless bird.
- A record starts out unplaced, and may stay so until the map is handed in.
- The desk opens with the first record heard since her last visit selected, or else with the one that
  she left selected. If she never came during the walks, it's the one that's the fewest steps from the
  north-west corner.
- Undo reaches back through earlier visits to the desk. It never removes a record, and never brings
  back a comparison.
- The walks are over when she ends the fifth morning with Enter, and not when its time runs out.
  Until then, Enter at the desk says "Not yet: the walks aren't over." and selects nothing.
- Escape, Enter, r and v each cancel a waiting w, and so does t on a visit. Escape moves nothing and
  ends no comparison, and one that closes a dialog does just that.
- Any key but a to p cancels a waiting v and acts as usual, so the v that ends a comparison also waits
  for a letter.
- On a record that's unplaced or set aside, v ends any comparison and says "To compare, first select
  a record that's in a territory." until the next key. If that's a to p, nothing is moved or compared.
- r says "Placed 3, and left 4 for you.", or "Nothing to place." if nothing was unplaced. That shows
  where and for as long as a refusal would, but not in red. Neither outlasts her visit to the desk.
- After r, the lowest-numbered unplaced record is selected, even if r placed nothing. If there's none,
  the selection stays. Undoing an r selects the record that was selected before it.
- On the walk, a placed record looks as it does at the desk, even if it's from the last stop. Where
  records share a square, an unplaced one is on top.
- A comparison is written along the bottom edge of the map, so it hides no refusal or other note.
- A spot that has both territories in earshot is shaded blue in place of its scenery, and is a lighter
  blue if it has been covered today.
- A mixed territory stands for the bird heard in it on the most mornings, then the one heard most
  often, then a resident. A resident that two territories stand for is *split*, and one that none
  stands for, though it has records in one, is *merged*. Other misplaced records are *strays*, which
  are reported but add nothing to the count.
- Two records are a *barrier* if they were heard at once, and lie in two territories that stand for
  the same split bird. Either or both may be another bird's. A migrant that's counted twice isn't
  split, so it has no barriers.
- A split with no barrier says "They never sang at once." Any other names the barrier with the lowest
  record numbers, each record's territory, and who sang whichever wasn't this bird's. Its list and
  map have both records of every barrier, each once, with the real singer.
- A mixed-in migrant with a record in a barrier says that its song kept a split bird's territories
  apart, and not that the count is unharmed. It names the first such bird, and its first such song.
- A *decoy* is a record that's in a territory that stands for a migrant, and is from another morning
  than that migrant's. The migrant's page names its lowest-numbered decoy, with its territory and
  singer, and its list and map have them all, each once. Only a page with no decoy says that a
  territory needs several mornings.
- A mixed-in migrant that sang a decoy, and has no record in a barrier, says that its lowest-numbered
  one made that territory look like a resident's, and not that the count is unharmed.
- A territory's number is shown once, on one of its own squares, and moves aside for @, ◆ and the
  selected record. It covers another record only if the territory has no free square. @ and ◆ may
  cover a record's letter.
- Each page of the review fits whole at 80 by 24.
- A wood has five to eight residents, one or two of them restless, and two or three migrants.
- A song from within 100 m is plotted within a square of its perch, and a farther one less exactly.
  Records share a square only when all the squares that the song could be plotted on are taken.
- The walks start from the west and east edges in turn. The stream and thickets don't slow a walker.
- A morning's walking ends when there's no time for another stop, and the next begins only on Enter.
- Ending a morning early asks first. So does q, from the first stop on, and in any review, even from
  the instructions. In the review, n asks "Start a new wood?". It does nothing in the instructions.
- When Enter would hand in the map, it asks "Hand in your map?". After a no, her map, selection,
  comparison and undo are as they were. A "Not yet" comes with no question.
- A question takes y for yes, and n or Escape for no. Enter is no answer. After a no in the review,
  the same page is shown, with the same record selected.
- After she first places a record by hand, the nearest unplaced one is selected.
- There are sixteen letters for territories, which is more than a wood has birds.
- Setting aside some of a resident's records isn't a mistake. Setting aside all of them is, and so is
  never hearing it. A migrant that was never heard isn't mentioned.
- In a window under 80 by 24, the game waits and ignores its keys.
- Nothing is saved, and Ctrl-C ends the program at once.
