# How Many Wrens

A bird survey trainer for the terminal. You walk an invented wood on five spring mornings, and stop
to listen while songs are plotted at rough positions. Then you sort those records into territories.
One restless wren is easily counted three times, and a migrant sings for a morning and is gone. When
you hand in your map you see the real territories, and the records behind each split and merger.

## Running it
It needs a terminal of at least 80 by 24 that shows Unicode, and looks best with 256 colors.

    stet build
    tmp/main              # a random wood
    tmp/main --wood 12    # the same number always gives the same wood

| When | Key | What it does |
|-|-|-|
| Walking | Arrows | Walk 20 m, which takes a minute of the morning's two hours |
| | Space | Listen for ten minutes, to songs up to 140 m away |
| | Enter | End the morning |
| Sorting | Arrows, Tab, Shift-Tab | Select a record. Lines join it to those heard at once with it |
| | a to p | Put it in that territory |
| | x, Backspace | Set it aside, or unplace it |
| | w, then one of those | Do the same to its whole territory |
| | s | Show all the close pairs that were heard at once, which mark boundaries |
| | u | Undo |
| | Enter | Hand in the map |
| Reviewing | Left, Right | Go through the birds, mistakes first |
| | Up, Down | Go through the records behind this bird's verdict |
| | n | Start a new wood |
| Always | ?, q | Show the instructions, or quit |

On the map, `♪3` is a song from morning 3. It becomes `A3` in territory A, or `x3` if it's set aside.

## What's proved
- No bird has two records on one turn, and a migrant has records from one morning only.
- Each record is plotted within 45 m of the perch that it was sung from.
- Two records from one turn are never in one territory. A move is refused only if it would break
  that rule, and then it changes nothing. A map that keeps different birds apart never breaks it.
- A map can be handed in exactly when each record is in one territory or has been set aside.
- The review gives each record to the bird that sang it. If one bird's records are in two
  territories, or two birds' are in one, then at least one of those birds is marked as a mistake.
  The birds' surpluses and shortfalls add up to the error in your count.
- If two of a split bird's territories hold records that were heard at once, the review finds such a
  pair, and otherwise it finds none. The list for that bird's page has both records of every such pair.

## What's only tested
- The screens and keys, and the code that passes the survey's records and songs to the sorting and
  the review.
- That birds do sing and are heard within earshot, and that the woods make a fair lesson.
- Which kind of mistake each verdict names, and that a true map is charged with no split or merger.
- The words that explain a verdict, and the rest of each page's list. On random maps, "They never sang
  at once" and "The count is unharmed" are checked against the moves that the desk refuses, and
  each record that a page names is selected in its list and on its map.

The build lets only the review ask who sang each record. That it asks with a finished map of those
same records is checked at run time.

## Where things are
| In src/ | What it has |
|-|-|
| grid, season, scenery, birds, wood | The invented world |
| survey | The walks and their records |
| grouping, desk | Sorting records into territories |
| accounts, review, explain | Comparing the map with the truth |
| app, main | The state of the program, and starting it |
| view, walk_view, desk_view, review_view, dialogs, layout, chart | The screens |
