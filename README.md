# How Many Wrens

A bird survey trainer for the terminal. You walk an invented wood on five spring mornings, and stop
to listen while songs are plotted at rough positions. You sort those records into territories at your
desk, which you can visit between stops, so that later walks can settle your doubts. One restless
wren is easily counted three times, and a migrant sings for a morning and is gone. When you hand in
your map you see the real territories, and the records behind each split and merger.

## Running it
It needs a terminal of at least 80 by 24 that shows Unicode, and looks best with 256 colors.

    stet build
    tmp/main              # a random wood
    tmp/main --wood 12    # the same number always gives the same wood

| When | Key | What it does |
|-|-|-|
| Walking | Arrows | Walk 20 m, which takes a minute of the morning's two hours |
| | Space | Listen for ten minutes, to songs up to 140 m away |
| | t | Go to the desk, which takes no time |
| | Enter | End the morning |
| Sorting | Arrows, Tab, Shift-Tab | Select a record. Lines join it to those heard at once with it |
| | a to p | Put it in that territory |
| | x | Set it aside |
| | Backspace, Ctrl-H, Delete | Unplace it |
| | w, then one of those | Do the same to its whole territory |
| | r | Place each unplaced record that's near just one territory |
| | s | Show all the close pairs that were heard at once, which mark boundaries |
| | v, then a to p | Compare its territory with that one. Another v ends the comparison |
| | Escape | Cancel a w or a v |
| | u | Undo, even a move from an earlier visit |
| | t | Go back to the walk, until the fifth morning has ended |
| | Enter | Hand in the map after asking, once the fifth morning has ended |
| Reviewing | Left, Right | Go through the birds, mistakes first |
| | Up, Down | Go through the records behind this bird's verdict |
| | n | Start a new wood, after asking |
| Always | ?, q | Show the instructions, or quit |

Every letter works in either case. Nothing is saved, so q asks first if there's a survey or a review
to lose. Ctrl-C ends the program at once.

On the map, `♪3` is a song from morning 3. It becomes `A3` in territory A, or `x3` if it's set aside.
Below the map, `#12 in A` is record 12 in territory A, and a long list shortens that to `#12A`.

## Placing the obvious records
Once you have a map, most new songs fall right beside a territory. At the desk, r puts each unplaced
record that's *near* exactly one territory into it, and selects the first one that's left:

    Placed 3, and left 4 for you.

A record is near a territory if it's plotted within 40 m of any of that territory's records, on the
map as it was when you pressed r. So a second r may go further. Set-aside records draw in nothing.

It leaves a record that's near no territory, or near several. It also never joins songs that were
heard at once. So it leaves a record if the territory already has one from the same stop, and if
several from one stop would go to the same territory, it leaves them all.

Near doesn't prove the same bird. A neighbor or a migrant can sing right beside a territory, so look
over what r did. One u takes all of it back.

## Reading a comparison
Are A and B two birds, or one restless bird? Select a record of A, and press v and b:

    A and B over 4 stops: at once 0, only A 1, only B 2, neither 1.

That counts the stops that *cover* both, even silent ones. A stop covers a territory if it has a
record from it, or if the territory is *in earshot*, with all its records plotted within 140 m.
"Only A" means that A has a record from the stop and B hasn't. A stop with an unplaced record is left
out until you've placed it, unless both territories already have a record from it.

If they ever sang at once, then they hold two different birds, and the desk won't join them. Never
singing at once suggests one bird but doesn't prove it, since two neighbors can take turns by chance.
The more stops there are with only A or only B, the better the sign.

The comparison stays up on the walk, where the blue `░░` squares have both in earshot. Listen there,
place the new records, and read it again. It ends with v, or when either territory is emptied.

## What's proved
**The walks**
- No bird has two records on one turn, and a migrant has records from one morning only.
- Each stop is a turn of its own. It adds one record for each song of that turn within 140 m, and no
  others. Nothing else in a survey adds a record, and nothing drops or changes one.
- Each record is plotted within 45 m of the perch that it was sung from.
- A stop's records are numbered by where they're plotted, from north to south and then west to east.

This stops at the birds. That they sing at all, how often, and that their songs are plotted only
roughly, are only tested.

**The desk**
- The desk and the review have the records of your own survey, whatever keys you press.
- Two records from one stop are never in one territory, even after an undo. A move is refused only
  if it would join two such records. Then nothing moves, and the desk picks out such a pair. So the
  true map is always allowed.
- Records start out unplaced, and none is ever dropped. The desk moves them only when you place them
  by hand, place the near ones, or undo.
- A move by hand changes just the selected record, or just its territory. Undoing brings back the map
  before the last change, with any later records unplaced.
- Placing the near records follows the rules in "Placing the obvious records" exactly. It never moves
  one that's in a territory or set aside, never sets one aside, and never changes your count. If it
  places any, one undo gives back exactly the map that you had. If not, it adds nothing to undo.
- No key at the desk changes your time, your place, your records or the songs to come, and no key on
  a walk moves a record.
- A map can be handed in only at the desk that opens on the fifth morning and leads back to no walk.
  There it can be handed in exactly when each record is in one territory or has been set aside, and
  that's the map that's reviewed.
- A map is handed in only by a y, pressed while "Hand in your map?" is being asked.

This stops at the keys. These are only tested:
- Which move a key makes, which record it selects, and what the desk says, such as r's numbers.
- That a letter from a to p straight after v never moves a record, and that Escape cancels a w.
- That Enter asks "Hand in your map?", that a yes hands it in, and that a no leaves your work as it was.
- That the last desk opens only when you end the morning.
- That no key but Ctrl-C throws away a survey or a review without asking.
- That "End the morning?" is asked only on a walk, and "Start a new wood?" only in the review. The
  proofs of what no key changes, and of where a map can be handed in, rely on that.

**Comparing**
- Each of the four numbers counts exactly the stops that "Reading a comparison" says it does. The
  squares to listen on are exactly those that have both territories in earshot.
- Over your survey's stops, "at once" is 0 exactly when the desk would let you join the two.
- A comparison is of two different territories that are in use. Unless you end it or start another,
  the desk keeps it just until one of them is emptied, and undoing never brings it back. Starting one
  moves no record.

This stops at the numbers. Which territories your keys compare, and putting the numbers and the blue
squares on the screen, are only tested.

**The review**
- Each record goes to the bird that sang it. A territory stands for the bird heard in it on the most
  mornings, then the most often, and then for the one that the wood lists first.
- Each kind of verdict is given in exactly its own case, as src/verdict_proofs.stet sets out. A bird
  is called split only if it has records in two territories, and merged only if it shares one. If
  each bird on your map has one territory to itself, then each resident on it is called found.
- If one bird's records are in two territories, or two birds' are in one, then at least one of those
  birds is marked as a mistake. Each bird that's marked has a page. What each bird adds to your
  count or takes from it, such as +1 for a bird counted twice, adds up to your count's error.
- If two of a split bird's territories hold records that were heard at once, the review finds the
  lowest-numbered such pair, and otherwise it finds none.
- If a merged bird was heard at once with one that you took it for, the review finds such a pair of
  records as the *clue*, and otherwise it finds none.
- The review finds each of a migrant's *decoys*, lowest first, and no others. Those are the records in
  its territories that are from another morning than its own.
- A page's list has the bird's own records, those that they were taken for, the decoys in its
  territories, and both records of its clue and of every pair that kept its territories apart. It has
  each once, and no others.

This stops at what the review finds. Putting that into words and on the screen is only tested.

**Crashes**

Placing, undoing, working out the review of your map and making a page's list can't crash. That the
rest doesn't crash, including drawing the screen after any of those, is only tested.

## What's only tested
- Every sentence of the review's summary and verdicts. After random walks and on random maps, each is
  compared with a slow model that knows just the wood, the stops, the songs and the map. "They never
  sang at once" and "The count is unharmed" are also checked against the moves that the desk refuses.
  The advice that a territory needs several mornings is checked against the mornings that yours had.
- That the arrows reach each page and each record in its list, that the words fit at 80 by 24, that
  the page's map has those records, and that each record that a page names can be selected.
- That the map marks where you stood and where the bird sang, as the line below it says.
- That each real territory on a page shows its number, whichever record is selected.
- The desk's keys, against a plain list of placements, and the other screens and keys.
- Whole seasons of walks and visits, against a slow model of the map, what r says, the comparison's
  words and its blue squares, and against a player who never goes to the desk.
- That each letter does the same in either case, on each screen and in each dialog of one game.
- That the desk names each song heard with the selected one, even if all of a wood's birds sang.
- That the woods have the right numbers of birds, list the residents first and make a fair lesson.
- That a near song is plotted more exactly, and that records share a square only for lack of room.

## How the secret of who sang is kept
- **The build** limits which code can learn it. Only the review may ask the survey for it, only the
  app may open a review, and only the survey may invent a wood or make its birds sing. That the review
  asks with a finished map of those same records is checked at run time.
- **A proof** shows that whenever drawing a screen or handling a key asks the survey who sang, your
  game is then in the review. So no screen or dialog can peek by handing in a copy of the game. It
  says nothing of other ways to find out, such as a new method of Survey or listening in a copy.
- **A test**, src/secret.tests, covers those too. It plays two games side by side with the same keys,
  scenery, stops and records, but different birds, songs to come and wood numbers. Until the map is
  handed in, each cell must have the same character, colors and style in both, apart from the wood's
  number. It compares them after each key of drawn walks, visits, comparisons and sortings, and with
  each record selected. At drawn moments it also tries each dialog, a small window and each key that
  could come next.

So it isn't proved that the screens keep the secret. A hint that's found in one of those other ways
would be missed if it needed a rare game, the mouse, a key such as F1 or a window over 80 by 24. Nothing
checks how long a key takes, or what src/main.stet might add to a screen. The test takes the records
as given, and the only hint in them that a proof rules out is in their numbers.

## Where things are
| In src/ | What it has |
|-|-|
| grid, season, scenery, birds, wood | The invented world |
| survey | The walks and their records |
| grouping, nearness, desk, comparison | Sorting records into territories, and comparing two of them |
| accounts, verdict_proofs, review, explain | Comparing the map with the truth |
| app, main | The state of the program, and starting it |
| view, walk_view, desk_view, review_view, dialogs, layout, chart | The screens |
