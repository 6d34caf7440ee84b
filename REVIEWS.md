# Reviews

## 2027-01-09, after r was added
**I found no bug.**

### What I tried
- The built program on a terminal: a whole game of wood 36, with r on the walk, on a visit, twice
  over and under a comparison. Also r beside records that were heard at once (woods 8 and 36).
- A season of 134 records in wood 77, with all sixteen letters and the close pairs shown. Ten
  presses of r took about 20 ms, and each page of that muddled map's review fit at 80 by 24.
- Shrinking and growing the window in the review and under a question, starting a new wood, Ctrl-C,
  bad wood numbers, and running with no terminal.
- 28,000 random keys over 40 games, with capitals, pastes, clicks, the wheel and function keys.
  Nothing panicked, and no line was cut short.
- Woods 0 to 9999, which include all that are picked at random. Each has five to eight residents and
  two or three migrants, and each territory has room for its number.

### For the owner to decide
1. **A survey can be lost with one key.** Nothing is saved, and Ctrl-C ends the program without
   asking, as you chose earlier. The wood's number leaves the screen too, so she can't walk a random
   wood again unless she noted it. Should the program print that number as it ends?
2. **Enter pressed twice can hand in the map, with no last look.** In wood 36, end four mornings,
   walk ten steps east, listen eleven times, and place every record on a visit. The walk says "Press
   Enter to go on." One Enter opens the last desk, and a second shows the real territories, which
   can't be taken back. The questions ignore Enter since it may still be held down, but handing in
   doesn't. Should it ask first?
3. **r's mistakes are hard to find.** Near doesn't prove the same bird, and she's told to look over
   what r did, but nothing marks the records that it placed. In woods 1 to 300, I walked the tests'
   careful route, mapped the first two mornings truly, and pressed r once at the end. It placed 6,005
   records, and put 205 with the wrong bird, of which 28 were migrants'. That was at least one in 138
   of the woods. Should it mark what it placed?
4. **r leaves some records that the ticket says it places,** since the spec forbids joining records
   that were heard at once. In wood 8, walk ten steps east, listen four times, put #6 in A and press
   r. #4 and #5 are both near A alone, and both stay, without a word on why. This is the open
   question in NOTES.md. Leaving both seems right to me.

### A slip in the notes
NOTES.md says that t cancels a waiting w. That's so only on a visit. At the last desk, w, t and a move
the whole territory, and the prompt stays up until the a. The program is right, since you asked that
t do nothing there.

## 2027-01-09, a second look at the same code
**I found one small bug, which does no harm to a map or its verdict.**

### The bug: the desk doesn't always open on the record nearest the north-west corner
- **Input:** in wood 12, walk ten steps east, listen four times, and end all five mornings without
  visiting the desk.
- **Right answer:** #6 is selected. NOTES.md says that it's the record nearest the north-west corner,
  and #6 is plotted 261 m from the corner square.
- **What it did:** it selected #7, which is 303 m away. Four of the ten records are nearer.

After the tests' careful route, that happened in 72 of woods 1 to 500. The note is true only if
"nearest" means the fewest steps, but the desk's distances in meters are straight lines.

### What I tried
- What the review teaches a learner who follows the desk's advice, in woods 1 to 400. See point 1.
- The built program with 256 colors, 16 and none, at 200 by 50, and on a terminal that gives no size.
  Also Ctrl-Z and `fg` at the desk, closing the terminal, and other terminals' codes for the keys.
- Slips at the desk: v on an unplaced record, and Escape after w. Each dialog over a comparison.
- The review's list after Tab, clicks, the wheel, End and each dialog, and one that has to scroll.
  The arrows always went on working.
- The gap that README.md names in the test of the secret. I ran it in a copy at 132 by 43, with
  clicks, the wheel, F1 and Page Down among the keys that could come next. It passed.
- 60,000 woods from across the whole range of numbers. Each has at least five residents and two
  migrants.

### For the owner to decide
The four points of the last review are still open, and so is its slip in the notes.

1. **A counted migrant's page can teach her the rule that she followed.** In wood 36, make the
   ticket's first and second walks, and end the other mornings. Put #2, #4, #7, #9 and #16 in D, and
   set the rest aside. The desk shows that D has songs from mornings 1 and 2. Yet Migrant 1's page says
   "A territory needs songs from one patch on several mornings.", and leaves #16 off its list and map.
   #16 was Migrant 2, and is what made D look like a resident's, but that bird's page says "The count
   is unharmed." Each sentence is true by NOTES.md, but neither page says why her reasoning failed.
   It's common. I walked the careful route in woods 1 to 400, grouped records within about 60 m, and
   set aside each group from just one morning. That still gave 58 such pages. Should the page name and
   list the song from the other morning?
2. **v and a letter can move a record, with no warning.** On a record that's in no territory, v starts
   nothing, as you asked, and says nothing. So the letter places that record. Such a record is often
   selected for her, after each placement and on coming back from a walk. In wood 36, after the first
   walk, press a and b, and then v and a to compare the two. Nothing is compared, and #8 goes in A.
   One u mends it, if she notices. Should v say why it did nothing, and ignore the letter?
3. **Escape cancels a waiting v, but not a waiting w.** After w and Escape, the prompt stays up, and
   the next letter or Backspace still acts on the whole territory. Should Escape cancel both?
4. **Backspace does nothing on a terminal that sends it as Ctrl-H.** Delete does nothing either, so
   there she can unplace a record only by undoing. Should those keys unplace too?
