# How Many Wrens

How Many Wrens trains you to count breeding birds from their songs, in a terminal. It's easy to count
one restless wren three times, or to count a migrant that sings for a morning and is gone.

You walk an invented wood on five spring mornings, and stop to listen. Each song that you hear is
plotted at a rough position, as a *record*. At your desk you sort the records into territories, one for
each bird that lives there, and set aside the rest. Songs that were heard at once must be different
birds. You can visit the desk between stops, so that later walks can settle your doubts. When you hand
in your map, a review shows the real territories, and the records behind each mistake.

## Running it
The program needs a terminal of at least 80 by 24 that shows Unicode, and looks best with 256 colors.

    stet build
    tmp/main              # a random wood
    tmp/main --wood 12    # the same number always gives the same wood

## A first game
1. Run `tmp/main --wood 36`, and press Enter to close the instructions.
2. Press Right ten times to walk east, and Space four times to listen. The notebook says "9 records so
   far", and each is a `♪1` on the map.
3. Press t to go to the desk. Record #1 is selected, and the desk says "Heard at once with #2."
4. Type `abbccxxxx`. Each key places the selected record, and then the nearest unplaced one is
   selected. So #1 goes in territory A, #5 and #8 in B, and #3 and #6 in C. The desk says "All placed,
   with 4 set aside."
5. Press t to go back to the walk. Press Enter and y to end the morning, and do that for the other four
   too. The desk opens again.
6. Press Enter and y to hand in your map. The review says "You counted 3 territories, and there were 5.
   That's 2 too few." Three wrens were never heard, and one was counted twice.
7. Press Right for that bird's page, "Wren 1: split". It lists #1, #5 and #8, and says:

       Split: the restless Wren 1 is one bird, but you counted it twice, as A and B.
       They never sang at once.

To do better, cover the whole wood on each morning. A resident sings in one patch on several of them.

## The keys
| When | Key | What it does |
|-|-|-|
| Walking | Arrows | Walk 20 m, which takes a minute of the morning's two hours |
| | Space | Listen for ten minutes, to songs up to 140 m away |
| | t | Go to the desk, which takes no time |
| | Enter | End the morning |
| At the desk | Arrows, Tab, Shift-Tab | Select a record. Lines join it to those heard at once with it |
| | a to p | Put it in that territory. There are more letters than a wood has birds |
| | x | Set it aside |
| | Backspace, Ctrl-H, Delete | Unplace it |
| | w, then one of those | Do the same to its whole territory |
| | r | Place each unplaced record that's near just one territory |
| | s | Show all the close pairs that were heard at once, which mark boundaries |
| | v, then a to p | Compare its territory with that one. Another v ends the comparison |
| | Escape | Cancel a w or a v |
| | u | Undo, even a move from an earlier visit |
| | t | Go back to the walk, until the fifth morning has ended |
| | Enter | Hand in the map after asking, once the fifth morning has ended |
| Reviewing | Left, Right | Go through the birds, mistakes first |
| | Up, Down | Go through the records behind this bird's verdict |
| | n | Start a new wood, after asking |
| Always | ?, q | Show the instructions, or quit |

Every letter works in either case. Nothing is saved, so q asks first if there's a survey or a review
to lose. Ctrl-C ends the program at once.

On the map, `♪3` is a song from morning 3. It becomes `A3` in territory A, or `x3` if it's set aside.
Below the map, `#12 in A` is record 12 in territory A, and a long list shortens that to `#12A`.

## Placing the obvious records
Once you have a map, most new songs fall right beside a territory. At the desk, r puts each unplaced
record that's *near* exactly one territory into it, and selects the first one that's left:

    Placed 3, and left 4 for you.

A record is near a territory if it's plotted within 40 m of any of that territory's records, on the
map as it was when you pressed r. So a second r may go further. Set-aside records draw in nothing.

It leaves a record that's near no territory, or near several. It also never joins songs that were
heard at once. So it leaves a record if the territory already has one from the same stop, and if
several from one stop would go to the same territory, it leaves them all.

Near doesn't prove the same bird. A neighbor or a migrant can sing right beside a territory, so look
over what r did. One u takes all of it back.

## Reading a comparison
Are A and B two birds, or one restless bird? Select a record of A, and press v and b:

    A and B over 4 stops: at once 0, only A 1, only B 2, neither 1.

That counts the stops that *cover* both, even silent ones. A stop covers a territory if it has a
record from it, or if the territory is *in earshot*, with all its records plotted within 140 m.
"Only A" means that A has a record from the stop and B hasn't. A stop with an unplaced record is left
out until you've placed it, unless both territories already have a record from it.

If they ever sang at once, then they hold two different birds, and the desk won't join them. Never
singing at once suggests one bird but doesn't prove it, since two neighbors can take turns by chance.
The more stops there are with only A or only B, the better the sign.

The comparison stays up on the walk, where the blue `░░` squares have both in earshot. Listen there,
place the new records, and read it again. It ends with v, or when either territory is emptied.

## What's proved
The compiler proves these rules for every wood and every map.

**The walks**
- Each stop is a turn of its own, and adds one record for each song of that turn within 140 m. Nothing
  else adds a record, and nothing drops or changes one.
- No bird has two records on one turn, and a migrant has records from one morning only.
- Each record is plotted within 45 m of the perch that it was sung from. A stop's records are numbered
  by where they're plotted, from north to south and then from west to east.

**The desk**
- The desk and the review have your own survey's records. They start out unplaced, and move only when
  you place them, place the near ones, or undo.
- Two records from one stop are never in one territory. A move is refused only if it would join two
  such records, and then nothing moves and the desk picks out such a pair. So the true map is allowed.
- A move by hand changes just the selected record, or just its territory. Undoing brings back the map
  before the last change, with any later records unplaced.
- Placing the near records follows the rules above exactly, and never changes your count. One undo takes
  it back, and if it placed nothing it adds nothing to undo.
- A comparison's four numbers and its blue squares are as described above, and "at once" is 0 exactly
  when the desk would let you join the two. Starting one moves no record. Unless you end it, it lasts
  just until one of its two territories is emptied, and undoing never brings it back.
- No key at the desk changes your time, your place, your records or the songs to come, and no key on a
  walk moves a record.
- A map is handed in only at the last desk, which opens on the fifth morning and leads back to no walk,
  and only by a y to "Hand in your map?". It's accepted exactly when each record is in a territory or
  set aside, and that's the map that's reviewed.

**The review**
- Each record goes to the bird that sang it. A territory stands for the bird heard in it on the most
  mornings, then the most often, and then for the one that the wood lists first.
- Each kind of verdict is given in exactly its own case, which src/verdict_proofs.stet sets out. If one
  bird is in two territories, or two are in one, at least one of them is marked as a mistake and has a
  page. The mistakes add up to your count's error. On a true map, each resident on it is called found.
- The review finds what misled you, or could have warned you, exactly when there is such a thing: the
  first pair of songs heard at once that kept a split bird's territories apart, a pair that told two
  merged birds apart, and each song from another morning in a migrant's territory.
- A page's list has the bird's own records, those that they were taken for, and the songs above, with
  every pair that kept its territories apart. It has each once, and no others.
- Drawing a screen or handling a key asks the survey who sang only if your game is then in the review.

Placing, undoing, working out the review and making a page's list are also proved never to crash.

## What's only tested
The proofs are about what the program works out. What it shows and says is only tested, and so are the
other things in this list.

- **The wood.** Tests check that birds sing at all, and how often, that a wood has the right birds, lists
  its residents first and makes a fair lesson, and how roughly songs are plotted.
- **The keys.** Tests check which move or comparison a key makes, what it selects, and that its case
  doesn't matter. That includes what cancels a w or a v, and that a letter after v moves nothing.
- **The questions.** Tests check that Enter asks before handing in, that a yes does so and a no loses
  nothing, that the last desk opens only when you end the morning, and that only Ctrl-C throws work away
  without asking. They also check that "End the morning?" is asked only on a walk, and "Start a new
  wood?" only in the review. The proofs of what no key changes, and of where a map is handed in, rely on
  that.
- **The screens.** Tests check the desk's words, a comparison and its blue squares over whole seasons,
  and each sentence of the review, against slow models. They also check that the review agrees with the
  desk, that each page fits, marks its records and numbers its territories, and that each record that a
  page names can be selected.
- **Crashes.** That the rest of the program doesn't crash, including all drawing, is only tested.
- **The secret of who sang.** The build lets only the review ask for it, only the app open a review, and
  only the survey invent a wood or make it sing. That the review asks with a finished map is checked at
  run time. But it isn't proved that no screen gives a hint in another way, such as by listening in a
  copy of the game. For that, a test plays two games with the same records but different birds, and
  compares every cell until the map is handed in. It would miss a hint that needed a rare game, the
  mouse, a key such as F1 or a window over 80 by 24, and one in the records themselves. Nothing checks
  how long a key takes, or what src/main.stet might add to a screen.

To check it all, run `stet prove --thorough` and `stet test --thorough --scripts`.

## Where things are
NOTES.md has the rules that must always hold, and the smaller ones that aren't given here.

| Code in src/ | What it has |
|-|-|
| grid, season, scenery, birds, wood | The invented world |
| survey | The walks and their records |
| grouping, nearness, desk, comparison | Sorting records into territories, and comparing two of them |
| desk_actions | What each key does at the desk, and to a waiting w or v |
| accounts, verdict_proofs | Each bird's verdict |
| review, page_turning, trail, barriers, decoys, merger_clue | The review's pages, and the records behind each |
| explain, wording | The words for the review, and for records and comparisons |
| app, main | The state of the program, and starting it |
| view, walk_view, desk_view, review_view, dialogs | The screens |
| layout, keys, styles, map_marks, chart | What the screens share |

The tests are the .tests files in src/. One that's named after a file above tests that file, and these
are the others. The script test/run.py plays the longest kind of game in the built program.

| Tests in src/ | What they have |
|-|-|
| visits, waiting_keys, placing_near, comparison_on_screen | The desk's features, played by pressing keys |
| page_captions, territory_numbers | The map on a bird's page |
| placing_model, season_model, sentences | The slow models of placing, of a whole season and of the review's words |
| any_keys, capitals, secret | What holds whatever you press |
| balance, first_game | That the woods make a fair lesson, and the game above |
| fixtures, player, screen_reader, page_reader | Helpers that make up games, press keys and read the screen |
