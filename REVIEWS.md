# Reviews

## 2027-01-09, after r was added
**I found no bug.**

### What I tried
- The built program on a terminal: a whole game of wood 36, with r on the walk, on a visit, twice
  over and under a comparison. Also r beside records that were heard at once (woods 8 and 36).
- A season of 134 records in wood 77, with all sixteen letters and the close pairs shown. Ten
  presses of r took about 20 ms, and each page of that muddled map's review fit at 80 by 24.
- Shrinking and growing the window in the review and under a question, starting a new wood, Ctrl-C,
  bad wood numbers, and running with no terminal.
- 28,000 random keys over 40 games, with capitals, pastes, clicks, the wheel and function keys.
  Nothing panicked, and no line was cut short.
- Woods 0 to 9999, which include all that are picked at random. Each has five to eight residents and
  two or three migrants, and each territory has room for its number.

### For the owner to decide
1. **A survey can be lost with one key.** Nothing is saved, and Ctrl-C ends the program without
   asking, as you chose earlier. The wood's number leaves the screen too, so she can't walk a random
   wood again unless she noted it. Should the program print that number as it ends?
2. **Enter pressed twice can hand in the map, with no last look.** In wood 36, end four mornings,
   walk ten steps east, listen eleven times, and place every record on a visit. The walk says "Press
   Enter to go on." One Enter opens the last desk, and a second shows the real territories, which
   can't be taken back. The questions ignore Enter since it may still be held down, but handing in
   doesn't. Should it ask first?
3. **r's mistakes are hard to find.** Near doesn't prove the same bird, and she's told to look over
   what r did, but nothing marks the records that it placed. In woods 1 to 300, I walked the tests'
   careful route, mapped the first two mornings truly, and pressed r once at the end. It placed 6,005
   records, and put 205 with the wrong bird, of which 28 were migrants'. That was at least one in 138
   of the woods. Should it mark what it placed?
4. **r leaves some records that the ticket says it places,** since the spec forbids joining records
   that were heard at once. In wood 8, walk ten steps east, listen four times, put #6 in A and press
   r. #4 and #5 are both near A alone, and both stay, without a word on why. This is the open
   question in NOTES.md. Leaving both seems right to me.

### A slip in the notes
NOTES.md says that t cancels a waiting w. That's so only on a visit. At the last desk, w, t and a move
the whole territory, and the prompt stays up until the a. The program is right, since you asked that
t do nothing there.
