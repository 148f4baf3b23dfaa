# The Restless Bubble

A word puzzle in a carpenter's level. The space between two words is the bubble, and it drifts
toward the lighter word each time you change the letters. Coax it to the center mark with the same
weight on both sides, and the shelf hangs straight at last, so that the cat can sleep.

There are 24 shelves in four rooms, and a new one every day. Your stars, your streak and your
unfinished games are kept in the browser.

## Playing

Pick a tile and tap a letter, or just type over the tiles. Before you commit to anything, the page
shows both totals, where the bubble will go and whether that leaves two words. Then press **Let it
go**, or Enter. **Undo** gives a move back. **Hint** marks the tiles to change, and a second press
fills them in. **How to play** has a worked example and the keys.

**Calendar** has every day's shelf so far. In it the arrows move between days, Home and End go to
the ends of the week, and Page Up and Page Down turn the month.

    stet run --watch     # serves the page at http://127.0.0.1:8080
    stet prove           # proves the claims
    stet test --scripts  # runs the tests, some of them in Chromium
    stet release         # writes the site to site/dist

It's written in Stet, whose pages are experimental and have been tried mostly in Chromium. This one
has been tried only there. It needs Node 22.15 or later to build.

## The rules

1. Every letter has a weight: AEIOU 1, LNRST 2, CDGHMP 3, BFKWY 5 and JQVXZ 8.
2. A move replaces up to two letters. The number of letters never changes.
3. The two sides are then added up, and the bubble moves one place toward the lighter end. On a tie
   it stays put.
4. The pieces on either side must then both be built-in words, or the move is refused at no cost.
5. A puzzle is won when the bubble is at the center with equal weight on both sides.
6. Every puzzle has a checked solution within its allowance, which is its par plus two moves.

Where the brief was open, the page decides like this.

- The totals "taken before it moves" are of the new letters, on each side of the bubble's old place.
- "Up to two" includes none, if the drift alone makes two words. A move that would change neither
  a letter nor the bubble is refused, so it can't be wasted.
- A piece that isn't a word is red and crossed only while something is pencilled.
- Both sides may be the same word.
- There are about 15,500 built-in words, of one to six letters. The list was written for this page,
  and not taken from a dictionary, so it has gaps and may have the odd mistake. Solutions keep to
  its 9,000 everyday words, and so do hints, unless it takes a rarer one to win or to make par.
- A day's words are drawn at random, so about once a year they'll be an earlier day's. Each day
  still has a game and stars of its own.
- No day's puzzle ever changes, so the everyday words stay as they are. A new word in rarer.txt
  changes a day too if it beats that day's par, and mustn't be added if it does.
- The page opens where you left off. If that was a past day's shelf, it opens at today's, unless
  you were partway through. Past days are in the calendar.
- Only moves are saved, and not pencilled letters. A reload or opening any shelf, even the same one,
  puts the letters back and takes a hint's marks off the tiles.
- Tabs don't follow each other's moves. A shelf has one saved game, which is that of the last tab to
  move, undo, restart or take a hint. So a tab that was left open can save over a game that has got
  further, though never over its stars.
- A win earns a star, with one more for par and one more for taking no hint. Restarting doesn't
  wipe a hint, but playing again after a win does, so a replay may earn the third star.
- A hint belongs to its shelf, so it counts in every tab, and playing again wipes it in every tab.
  The win has to come after the hint: an older one that's still showing in another tab won't do.
  A tab that's still playing the game that took the hint marks the shelf again as it goes on.
- At 360 pixels wide, with the browser's text at up to 200%, every button is whole and nothing
  scrolls sideways. Rows of buttons wrap, and the letter keys, the top bar and the calendar stop
  growing when they fill the width.
- Typing a space scrolls a short window, which can take the tiles off the screen until the next
  letter.
- While the player has no star, the welcome note shows on TEA POT and on any daily shelf. On a day's
  it's above the shelf, at any width, so that it covers nothing.

### Knocking them all crooked

- **Knock them all crooked** is at the foot of Shelves, and is disabled while no shelf or day has a
  star or a saved move. It asks first. **Keep them**, or Escape, changes nothing. **Clear
  them** never appears where that button was, so a second tap can't answer.
- **Clear them** takes the stars and the saved moves off every shelf and day, and opens TEA POT.
  Straight afterwards, each one opens at its start with its whole allowance.
- No star is ever lost except by Clear them. Stars that were cleared come back only by a new winning
  move, whatever another tab does.
- Another tab keeps the game on its screen, and saves it as usual at its next move.
- The days' marks, both streaks and the sound setting stay as they were.
- A shelf's hint is treated as if its saved game had been restarted. So it's wiped if that game is a
  win that came after the hint, and otherwise it stays.

### The calendar, streaks and links

Dates are the player's own.

- The calendar offers every day from January 1, 2027 to today. Neither it nor a link opens any
  other. A day has the same saved game, hint and stars however it's reached.
- A day shows its best stars, or "under way" if it has saved moves and no stars. A hint alone isn't
  a move.
- A day is marked if a winning move is made on its own date. A win on any other date earns its stars
  but not the mark. Wins that were saved before there was a calendar are marked. Once a day is
  marked, nothing done in any tab takes that away.
- The streak is the number of marked days in a row that end today, or yesterday if today isn't
  marked yet. The best streak is the longest run ever. The house's shelves count toward neither.
- **Copy result** gives the date, the stars and moves of the game on the screen, which way the
  bubble went at each move, and a link. It never gives the puzzle's letters away.
- A link ends in `?day=YYYY-MM-DD`, and opens that day. A reload stays there until another shelf is
  opened. Just looking at a linked day doesn't change where the page opens without the link.
- With a link to any other day, or to no real date, the page opens as usual and says why, until a
  shelf is opened.

### Saving

A win or a clearing that the page shows without a warning is kept, within the limits in bold.

- Every save that fails shows the warning, even if the last one was dismissed. It goes when the tab
  next saves a game.
- Once there's room, whatever a tab does next is saved as usual, on top of what other tabs saved.
- What was done while the storage was full is saved along with that tab's next move, hint or change
  of shelf. **It may be lost if another tab saves first,** and it's lost if the tab is closed or
  reloaded first. That goes for a clearing too.
- Whatever fails to be saved, a late win never marks its day, and a saved mark stays. Stars are
  saved only once their marks are, so a win on the day may keep its mark and lose its stars, but not
  the other way round.
- If the browser is killed, the stars, marks, moves, hints and clearings **from two seconds or more
  before** are there when the page next opens, unless the disk took longer than that to write them.
  The sound setting, and **what a tab with an older page did,** can still lose their last minute.
- What a kill took comes back from a backup a moment after the page opens, and the shelf on the
  screen follows. Anything done in that moment is replaced, with the warning. A save also warns if
  the browser refuses to keep the backup.
- **If two tabs save within a few milliseconds,** one save may be lost with no warning.
- **A damaged save looks like a new player's,** with no warning. The next save copies its text to
  "progress.unread" in the browser's storage, but the page never offers it.

## What's proved

These hold for every input, whenever the call returns. They take the word list and each letter's
weight as given.

**The proofs are about the rules, and stop at the buttons, the screen and the browser's storage.**
It's only tested that the page asks the rules and obeys them, that it records each thing you do, and
that saved moves are read back as they were. So "no star is ever lost", "cleared stars stay cleared"
and "only a win on the day marks it" are proved only in the parts below. Each can fail if two tabs
save at the same moment.

### Moves

- A move is accepted exactly when rules 2 to 4 allow it and it changes something, and it leaves the
  letters and the bubble where those rules say. The bubble never jumps or goes toward the heavier
  side.
- Looking a word up finds it exactly when it's in the built list, which is the one that the solver
  reads.
- A game holds only legal moves from its puzzle's start, and never more than its allowance, which is
  par plus two. A refused move changes nothing, and undoing a move takes back just that one.
- A shelf is won exactly when its two words have the same length and the same weight. The winning
  move is always a tie.
- The shelf's slope is zero only when it's won. Otherwise it leans toward the heavier side, if there
  is one.

### Puzzles and hints

- Every puzzle, in the house or on any day, has a legal solution within its allowance.
- A daily puzzle's par is three, nothing beats it even with the rarer words, and its solution is all
  in everyday words.
- The solver finds a shortest win whenever its words allow one in the moves that it's given.
- The search for a hint comes back empty only if there's no way to win in the moves that are left.
  What it finds is a legal win from where you are, within those moves.
- That win makes par if par can still be made. It's a shortest one in everyday words, unless it
  takes a rarer word to win or to make par.

### Stars

- A win earns one star, one more for par and one more if no hint counts against it. Anything else
  earns none.
- Recording a game keeps its moves, and the better of its stars and the shelf's. No shelf of another
  name is touched. Recording a restart, or a game that isn't won, changes no stars.
- A hint counts against its shelf, whichever tab's game is recorded or reopened. Pencilling, moving
  and undoing don't wipe it. Playing again does, but only after a win that came after the hint.
- The first win that's recorded after a hint never earns three stars. Nor does the game that took
  the hint, while it stays open.

### Clearing

- Clearing leaves no shelf with a star or a saved move, and every puzzle then opens at its start
  with its whole allowance.
- It wipes a hint only if the shelf's saved game is a win that came after the hint.
- There's something to clear exactly when some shelf has a star or a saved move.
- Clearing leaves the same days marked, provided that the marks are saved. That it's taken back if
  they can't be is only tested.

### Days, streaks and links

- Recording a daily win marks its shelf if it's on its own date, and otherwise leaves it as it was.
  No other shelf's mark changes. That holds too if the marks are saved and the stars aren't.
- The marked days are just the dates of the marked shelves. The streak is the whole run of them that
  ends today, or yesterday if today isn't marked, and the best streak is the longest run. Finding a
  saved shelf's date, and which date follows which, are only tested.
- A link is accepted exactly when it's a real date from 2027 to today, written as YYYY-MM-DD, and
  then it's for that date. Any other gets the right one of the two refusals. The calendar allows the
  same days.
- Only a daily win has a result to copy. It holds that game's date, stars, par and places of the
  bubble, and no letters. It has a hint exactly when that cost a star. Writing it as three lines is
  only tested.

### Failed saves

- A save writes stars only after the writing of the marks has reported success. That the report is
  true is only tested.
- When a tab finds that the saved games have changed, it takes them just as they are, so stars that
  it couldn't save can't undo a clearing. While nothing has changed, it keeps all that it couldn't
  save. It never keeps unsaved stars without their marks.

The compiler also checks that only Hint and the making of a day's puzzle run the solver, and that
only Knock them all crooked runs the clearing. It's only tested that this waits for Clear them, that
nothing else takes stars away, that a win is recorded only at its winning move, and that a puzzle's
own solution is shown after a win.

## What's checked as it runs

- When the page is built, the house's solutions are played through, and the word lists are checked
  to be in order with no word twice. A mistake in either stops the build.
- A day's solution is played through when it's opened, and so are a saved game's moves.

## What's only tested

- The weight of each letter, and that the built lists hold just the words in the two text files.
- That no shelf in the house can be won in less than its par, and that its solution is in everyday
  words. A test runs the proved solver on all 24.
- That a daily puzzle is always found, and shares its saved game with no other shelf. Five years of
  dates are tried for both, and some generated dates for the first.
- That the daily shelf goes by the player's own date, on both sides of UTC and across midnight.
- That no puzzle changes the words that its saved game goes by. The house's 24 names are pinned, and
  so are the everyday words, all the days to the end of 2031 and a few others. A new rarer word
  could change a later day unnoticed.
- What the calendar shows for each day, with up to five years of wins.
- That a mark outlasts another tab's moves, its save at the same moment and storage that was full.
  The marks are saved apart from the games, so only a daily win within a few milliseconds of
  another, or of a clearing, could lose one or leave a late win marked.
- That saved moves are read back as they were, which shelf the page opens at and which comes next.
- Two tabs at once, which are compared with a plain model over 16 runs of random steps. Another
  model covers what's kept and when the warning shows, as the storage fills and frees, over 8 runs.
- That cleared stars stay cleared, in a tab that still shows a win, slept through the clearing or
  couldn't save.
- All of the backup. A script kills a real browser two seconds after each kind of thing that's
  saved. A power cut hasn't been tried.
- Late wins, wins on the day and clearings in a real browser whose storage has room for 0 to 200
  characters, in steps of 20.
- That Clear them is clear of the button that asks, in 48 window sizes, and that the buttons of 15
  screens fit a phone at five sizes of text.
- Everything on the screen: the handlers, the figures and the drawing, saving and reloading, held
  keys, double clicks and fitting a phone. One test plays all 24 shelves from the keyboard.

No test listens to the sounds, and the page hasn't been tried with a screen reader.

## The code

It's all in site/src, and each file's tests are beside it. The scripts in test/ drive the built page
in Chromium, to kill it, fill its storage and enlarge its text.

| Files | What they hold |
|-|-|
| letters, words, level, route, puzzle, game, tilt, progress | The rules and their claims, with no vars or views |
| days, marks, streak, link, score, saves | The same, for the calendar, streaks, links, results and what's saved |
| solver, hint, house, daily, places | The puzzles, and the search that makes and checks them |
| proofs/solver | The lemmas behind the solver's claims |
| session, wall_clock, keys, sound, wording | The state, what changes it, and what the page says |
| saving, backup, warning | The browser's storage, the copy that outlasts a kill, and the warning |
| scene, spirit_level, ornaments, cat, geometry | The SVG drawing |
| app, top_bar, bench, ticket, tools, ending, rooms, help, panel, stars | The HTML around it |
| calendar, tally, share | The calendar, the two streaks and Copy result |

The page uses Stet's look, icons, dialog, toasts, tooltips, shortcuts and list_keys. It leaves out
two parts that might have fitted. extra/undo isn't needed, since a game's list of moves is already
its history, and that list is what the claims are about. extra/data_table is for rows to sort and
filter, and the move ticket, the five weights and a month's days are in a fixed order. A refused
move isn't a toast, which would be far from the letters that it's about, and nor is a refused link,
which has to show until a shelf is opened. The calendar doesn't use list_keys, since its arrows go
two ways and on into other months.

The backup is a file of the page's own, and not Stet's `:unsent` area, which also outlasts a kill.
That area has other keys, so a tab that still has an older page would no longer share its wins and
clearings with the rest.
