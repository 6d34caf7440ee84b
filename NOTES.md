# Notes

## Open questions about the spec
None.

## Rules that must always hold
1. One bird never sings from two places on the same turn.
2. A migrant sings on one morning only.
3. A song is plotted near where the bird really was.
4. Records that I heard at once are never in one territory, and nothing else is refused. So I can
   always give the true answer.
5. My map is handed in only after the walks are over, and only when I answer yes. By then each record
   is in exactly one territory, or I set it aside myself.
6. Nothing tells me who sang a record until I've handed in my map. Before that, what I see depends
   on who sang only through my records' times and places.
7. Desk work never changes what I hear or my time, and walking never changes a placement.
8. r never moves a record that's already in a territory or set aside, never sets one aside, and never
   changes my count. If it placed anything, one u gives me back exactly the map that I had.
9. A letter from a to p straight after v never moves a record.
10. A comparison shows "at once 0", or no stops, exactly when the desk would let me join the two
    territories.
11. Every split or merger is shown with the records behind it, and the mistakes add up to the
    difference between my count and the real one.
12. A bird's page has each record that it names, each that kept the bird's territories apart, and
    each decoy in them. They're in its list once and on its map, and can be selected.
13. The review never contradicts the desk. It doesn't say that territories never sang at once when the
    desk would refuse to join two of them, or that one needs several mornings when mine had them.
14. Each real territory on a page of the review shows its number.
15. A letter key does the same with Caps Lock on or off.

## Other rules

### The wood and the walks
- A wood has five to eight residents, one or two of them restless, and two or three migrants.
- The walks start from the west and east edges in turn. The stream and thickets don't slow a walker.
- A turn is one stop to listen. All the songs of one stop count as heard at once, and no others do.
- A song from within 100 m is plotted within a square of its perch, and a farther one less exactly.
  Records share a square only when all the squares that the song could be plotted on are taken.
- A morning's walking stops when there's no time for another stop, but the morning ends only on Enter.
  The walks are over when she ends the fifth.
- On the walk, a placed record looks as it does at the desk, even if it's from the last stop. Where
  records share a square, an unplaced one is on top.
- A spot that has both compared territories in earshot is shaded in place of its scenery, and is a
  lighter blue if it has been covered today.

### The desk
- The desk opens with the first record heard since her last visit selected, or else with the one that
  she left selected. If she never came during the walks, it's the one that's the fewest steps from the
  north-west corner.
- After she first places a record by hand, the nearest unplaced one is selected. After r, it's the
  lowest-numbered unplaced one, even if r placed nothing. If there's none, the selection stays. Undoing
  an r selects the record that was selected before it.
- Until the walks are over, Enter says "Not yet: the walks aren't over." and selects nothing.
- r says "Nothing to place." if nothing was unplaced. What r says shows where and for as long as a
  refusal would, but not in red. Neither outlasts her visit to the desk.
- w waits only on a record that's in a territory. A second w cancels it. So do Escape, Enter, Tab,
  Shift-Tab, r, u, v, an arrow that moves the selection, and t on a visit. Other keys, such as s,
  leave it waiting.
- Any key but a to p cancels a waiting v and acts as usual, so the v that ends a comparison also waits
  for a letter.
- On a record that's unplaced or set aside, v ends any comparison and says "To compare, first select
  a record that's in a territory." until the next key. If that's a to p, nothing is moved or compared.
- Escape moves nothing and ends no comparison, and one that closes a dialog does just that.
- A comparison is written along the bottom edge of the map, so it hides no refusal or other note.

### The review
- A mixed territory stands for the bird heard in it on the most mornings, then the one heard most
  often, then a resident. A resident that two territories stand for is *split*, and one that none
  stands for, though it has records in one, is *merged*. Other misplaced records are *strays*, which
  are reported but add nothing to the count.
- Setting aside some of a resident's records isn't a mistake. Setting aside all of them is, and so is
  never hearing it. A migrant that was never heard isn't mentioned.
- Two records are a *barrier* if they were heard at once, and lie in two territories that stand for
  the same split bird. Either or both may be another bird's. A migrant that's counted twice isn't
  split, so it has no barriers.
- A split with no barrier says "They never sang at once." Any other names the barrier with the lowest
  record numbers, each record's territory, and who sang whichever wasn't this bird's.
- A *decoy* is a record that's in a territory that stands for a migrant, and is from another morning
  than that migrant's. The migrant's page names its lowest-numbered decoy, with its territory and
  singer.
- A mixed-in migrant says that the count is unharmed only if it has no record in a barrier and sang no
  decoy. With a record in a barrier, it names the first bird whose territories it kept apart, and its
  first such song. Otherwise it says that its lowest-numbered decoy made that territory look like a
  resident's.
- A territory's number is shown once, on one of its own squares, and moves aside for @, ◆ and the
  selected record. It covers another record only if the territory has no free square. @ and ◆ may
  cover a record's letter.
- Each page fits whole at 80 by 24, and its list gives each record's real singer.

### Questions and the window
- Ending a morning early asks first. So does q, from the first stop on, and in any review, even from
  the instructions. In the review, n asks "Start a new wood?". It does nothing in the instructions.
- Enter asks "Hand in your map?" only if the map can be handed in, so never with a "Not yet".
- A question takes y for yes, and n or Escape for no. Enter is no answer. A no leaves her map,
  selection, comparison and undo as they were, or in the review her page and its selected record.
- In a window under 80 by 24, the game waits and ignores its keys.
