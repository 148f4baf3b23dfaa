# The Restless Bubble

The Restless Bubble is a word puzzle set in a carpenter's level. Every letter has a weight, and the
space between two words is the bubble, which drifts toward the lighter word each time you change the
letters. Coax it to the center mark with the same weight on both sides, and the shelf hangs straight
at last, so that the cat can sleep.

The house has 24 shelves in four rooms, and there's a new daily shelf every day. Your stars, your
streak and your unfinished games are kept in the browser.

## Your first shelf

You need Stet, and Node 22.15 or later. Run this, and open http://127.0.0.1:8080.

    stet run --watch

The page opens at TEA POT. TEA weighs 2 + 1 + 1 = 4 and POT weighs 3 + 1 + 2 = 6, so the shelf is
crooked. Type `tip`, and the page says "6 against 6, so the bubble will stay put". Press Enter, and
you've won with three stars: "TIP and POT weigh 6 each. You took 1 move, right on par."

To see the bubble drift, press **Play again** and take the long way, which earns two stars. For each
move, click the first tile, type the letters and press Enter.

| You type | The sides | Their totals | The bubble | The new words |
|-|-|-|-|-|
| `tos` | TOS and POT | 5 against 6 | drifts left | TO SPOT |
| `jot` | JO and TPOT | 9 against 8 | drifts right | JOT POT |
| `jotbow` | JOT and BOW | 11 against 11 | stays put | JOT BOW |

Without a keyboard, pick a tile, tap a letter and press **Let it go**. **Undo** gives a move back.
**Hint** marks the tiles to change, and a second press fills them in. **How to play** lists the
keys.

## What's proved

Stet proves these for every input, whenever the call returns. The proofs take the word list and the
weights as given, and **they stop at the buttons, the screen and the browser's storage.**

- **Moves.** A move is accepted exactly when the rules allow it, and the bubble goes where they say.
  A game holds only legal moves, within its allowance. A refused move changes nothing, and Undo
  takes back just one. A shelf is won, and its slope is zero, exactly when its two words have the
  same length and weight.
- **Puzzles.** Every puzzle has a solution within its allowance. A daily puzzle can be won in three
  moves with everyday words, and no words can win it in fewer.
- **Hints.** The search for a hint finds a legal win whenever there's one in the moves that are
  left, and it makes par if that can still be done.
- **Stars.** A win earns just the stars that the rules give it. Recording a game never lowers a
  shelf's stars, and only a win raises them. The first win after a hint never earns three, and a
  hint is wiped only as the rules say.
- **Clearing.** It leaves no star and no saved move, and the same days stay marked, provided that
  the marks are saved.
- **Days.** Recording a daily win marks its day only if it's on that date, and changes no other
  mark. Both streaks are counted rightly from the marked days. A link is accepted exactly when it
  names a day that has a shelf, and a result to copy holds no letters.
- **Failed saves.** Stars are written only after the writing of their marks has reported success. A
  tab that finds the saved games changed takes them as they are, so stars that it couldn't save
  can't undo a clearing.

The compiler also checks that only Hint and the making of a daily puzzle run the solver, and that
only Knock them all crooked runs the clearing. The house's solutions and the order of the word lists
are checked as the page is built, and saved moves are played through the rules as they're opened.

## What's only tested

- The tests check that the page asks the rules and obeys them, and they read back what it shows.
  That includes the example above, the asking before a clearing and the text of a copied result.
- They check that each thing you do is saved and read back, with two tabs, with full storage and
  after a killed browser. So "no star is ever lost", "cleared stars stay cleared" and "only a win on
  the day marks it" are proved only in the parts above, and none of the backup is proved.
- They check the weights, and that the built word lists match their text files. They check that each
  shelf in the house has a solution in everyday words, can't be won in less than its par, and still
  has the name that it's saved under.
- They check today's date across time zones, midnight and a sleeping device. They also check which
  date a saved shelf belongs to, and which date follows which.
- They check that each day to the end of 2031 has a puzzle and a saved game of its own, and that the
  puzzle hasn't changed. A new rarer word could change a later day unnoticed.

Stet's pages are experimental, and this one has been tried only in Chromium. Nobody has tried a
power cut or a screen reader, and no test listens to the sounds.

## The rules

### Moves and words

1. Every letter has a weight. AEIOU weigh 1, LNRST 2, CDGHMP 3, BFKWY 5 and JQVXZ 8.
2. A move replaces up to two letters, or none if the drift alone makes two words. The number of
   letters never changes.
3. The new letters are added up on each side of the bubble, which then moves one place toward the
   lighter end. On a tie it stays put.
4. The pieces on either side must then both be built-in words, and may be the same word. Otherwise
   the move is refused at no cost, as is one that would change neither a letter nor the bubble.
5. A puzzle is won when the bubble is at the center with equal weight on both sides.
6. A puzzle's par is the fewest moves that can win it, and its allowance is two more than that.

There are about 15,500 built-in words, of one to six letters. The list was written for this page, so
it has gaps and may have the odd mistake. Solutions keep to its 9,000 everyday words. A hint follows
a shortest win in those, unless it takes a rarer word to win or to make par.

### Stars and hints

- A win earns a star, with one more for par and one more if no hint counts against it. A shelf keeps
  its best stars, and nothing but Clear them takes any away.
- A hint belongs to its shelf, so it counts in every tab. It's wiped only by restarting a game that
  is won, once the shelf has been won since the hint. So a replay may earn the third star, but an
  older win that's still showing in another tab won't do. Clear them counts as restarting each
  shelf's saved game, so any other hint outlasts it.
- The game that took a hint pays for it as long as it stays open. If another tab wipes the hint,
  this game puts it back on the shelf as it goes on.

### The calendar, streaks and links

- Dates are the player's own. **Calendar** offers every day from January 1, 2027 to today, and
  neither it nor a link opens any other. In it the arrows move between days, Home and End go to the
  ends of the week, and Page Up and Page Down turn the month.
- A day has one saved game, hint and set of stars, however it's reached. Its words are drawn at
  random, so about once a year they'll be an earlier day's, but the two days share nothing else.
- No day's puzzle ever changes. So the everyday words must stay as they are, and a word mustn't be
  added to rarer.txt if it beats some day's par.
- A day shows its best stars, or "under way" if it has saved moves and no stars. A hint alone isn't
  a move.
- A day is marked if a winning move is made on its own date. A win on any other date earns its stars
  but not the mark. Wins that were saved before there was a calendar are marked, and nothing done in
  any tab takes a mark away.
- The streak is the number of marked days in a row that end today, or yesterday if today isn't
  marked yet. The best streak is the longest run ever. The house's shelves count toward neither.
- After a daily win, **Copy result** gives the date, the stars and moves of the game on the screen,
  which way the bubble went at each move, and a link. It mentions a hint if that cost a star, and it
  never gives the letters away.
- A link ends in `?day=YYYY-MM-DD`, and opens that day. A reload stays there until another shelf is
  opened. Just looking at a linked day doesn't change where the page opens without the link.
- With a link to a day that has no shelf, or to no real date, the page opens as usual and says why,
  until a shelf is opened.

### Knocking them all crooked

- **Knock them all crooked** is at the foot of Shelves, and is disabled while no shelf or day has a
  star or a saved move. It asks first, and **Keep them** or Escape changes nothing. **Clear them**
  never appears where that button was, so a second tap can't answer.
- **Clear them** takes the stars and the saved moves off every shelf and day, and opens TEA POT.
  Each one then opens at its start, with its whole allowance. It leaves the days' marks, both
  streaks and the sound setting alone.
- Another tab keeps the game on its screen, and saves it at its next move. Whatever any tab does,
  cleared stars come back only by a new winning move.

### Saving

The page opens where you left off. If that was a past day's shelf, it opens at today's, unless you
were partway through. Only moves are saved, so a reload or opening any shelf, even the same one,
puts pencilled letters back and takes a hint's marks off the tiles.

Every save that fails shows a warning, even if the last one was dismissed, and so does a save whose
backup the browser refuses. The warning goes when the tab next saves a game. A win or a clearing
that the page shows without it is kept, within the limits below.

- **Two tabs can lose each other's work.** They don't follow each other's moves, and a shelf's one
  saved game is that of the last tab to move, undo, restart or take a hint. So a tab that was left
  open can save over a game that has got further, though not over its stars. If two tabs save within
  a few milliseconds, one save may be lost with no warning, even a win or a clearing. A mark can be
  lost that way, or a late win marked, only if one save is a daily win and the other is a daily win
  or a clearing.
- **Full storage puts a save off.** Once there's room, the tab's next move, hint or change of shelf
  is saved on top of what other tabs saved, along with what was put off. What was put off, even a
  clearing, may be lost if another tab saves first, and is lost if the tab is closed or reloaded
  first. A win on the day may keep its mark and lose its stars, but not the other way round. A late
  win never marks its day, a saved mark stays, and a clearing isn't saved unless its marks are.
- **A killed browser can lose its last two seconds,** or more if the disk took longer than that to
  write them. The earlier stars, marks, moves, hints and clearings come back from a backup a moment
  after the page opens, and the shelf on the screen follows. Anything done in that moment is
  replaced, with the warning. The sound setting, and what a tab with an older page did, can lose
  their last minute.
- **A damaged save looks like a new player's,** with no warning. The next save copies its text to
  "progress.unread" in the browser's storage, but the page never offers it.

### The screen

- Before a move, the page shows both totals, where the bubble will go and whether that leaves two
  words. A piece that isn't a word is red and crossed only while something is pencilled.
- A crooked shelf leans toward its heavier side, if it has one. After a win, the page shows the
  puzzle's own solution.
- While the player has no star, the welcome note shows on TEA POT and on any daily shelf. On a day's
  it's above the shelf, at any width, so that it covers nothing.
- At 360 pixels wide, with the browser's text at up to 200%, every button is whole and nothing
  scrolls sideways. Rows of buttons wrap, and the letter keys, the top bar and the calendar stop
  growing when they fill the width.
- Typing a space scrolls a short window, which can take the tiles off the screen until the next
  letter.

## The code

    stet prove           # proves the claims
    stet test --scripts  # runs the tests, some of them in Chromium
    stet release         # writes the site to site/dist

The code is in site/src, and each file's tests are beside it. Clearing crosses several files, so it
has clearing.tests to itself. The tests share helpers.tests, player.tests and old_saves.tests. The
scripts in test/ drive the built page in Chromium, to kill it, fill its storage, move its clock and
enlarge its text.

| Files | What they hold |
|-|-|
| letters, words, level, route, puzzle, game, hint_cost, tilt, progress | The rules and their claims, with no vars or views |
| days, marks, streak, link, score, saves | The same, for the calendar, streaks, links, results and what's saved |
| solver, hint, house, daily, places, proofs/solver | The puzzles, and the search that makes and checks them |
| session, wall_clock, keys, sound, wording | The state, what changes it, and what the page says |
| tab_sync, local_storage, backup, warning | A tab's copy of the saves, the order of the writes, the copy that outlasts a kill, and the warning |
| scene, spirit_level, ornaments, cat, geometry | The SVG drawing |
| app, top_bar, bench, ticket, tools, ending, rooms, help, panel, stars | The HTML around it |
| calendar, streak_counts, share | The calendar, the two streaks and Copy result |
