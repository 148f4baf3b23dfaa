# Reviews

## 2027-01-09, at cdd1828

Two bugs, and both need the site's storage to have been full. None was found in ordinary play.

I drove the built page in Chromium, and tried:

- 960 random steps over all 24 shelves, against a model of the rules written apart from the code.
  The moves, totals, stars and 153 hints' "can it be done" all agreed. So did the par of every shelf
  in the house and every day of 2027. The hardest hints that I could find took under 0.1 s.
- Clearing while another tab was frozen, in the Back cache or saving at the same moment.
- Full, blocked and damaged storage, 13 good and bad links, a change of time zone with the page
  open, five other languages, keys typed behind the question, double clicks and taps through
  dialogs, small phones and dark mode.

To fill the storage, I wrote the longest text that fitted under another key.

### Bugs

**1. After one failed save, a tab can lose every later win without a warning.**

- Input: win TEA POT, press Next shelf and open a second tab. Fill the storage, and play JAMS BOON
  in the first tab, which says that it couldn't be saved. Free the storage. Open OX TAIL in the
  second tab. In the first, press Dismiss, play JAMS BODY, win HOT SCONE by JOTS CONE, JOTS COVE,
  and reload.
- Right answer: "3 of 24 shelves straight, 9 of 72 stars", as it is if the second tab does nothing.
  There was room for both wins, and "No star is ever lost except by Clear them". README.md allows
  that a tab's work stays in that tab when the storage is full, but only with the page saying so.
- What it did: it showed 9 stars and no warning at either win, and 3 stars after the reload.
  **Clear them** in such a tab says "Every shelf is crooked again." and shows no stars, also with no
  warning, and the old stars are back after a reload.

**2. A late win can become "won on the day", and count toward the streak.**

- Input: on March 1, 2027, with nothing saved, open `?day=2027-02-28` and play FADES FRY, FADE AWRY.
  Fill the storage, play FADE ALLY, press Restart and reload. It also happens without Restart, if
  the storage has room for 20 more characters at the win.
- Right answer: February 28 isn't marked, and both streaks are 0, as the page showed before the
  reload. "A win on any other date earns its stars but not the mark."
- What it did: the calendar says "February 28, 2027, 3 stars, won on the day", and both streaks
  are 1. The page had warned that it couldn't save, but not that it would invent a mark.

### For the owner to decide

README.md names the first four, and I saw each happen.

- **A hint outlasts a clearing, unseen.** Take a hint on TEA POT, play TO SPOT, clear them, and win
  by TIP POT. That earns two stars, "with a hint". Nothing shows beforehand that the star has gone,
  though the player may have come back months later to start afresh.
- **A tab that was left open can wipe a game.** With GLUE BOTTLE open in two tabs, make three moves
  in one and press Hint in the other. After a reload, the three moves have gone.
- **Cleared stars can come back** if another tab saves a move at the same moment. It took a script,
  and two saves within 2 ms, so a person is unlikely to meet it.
- **The word list has gaps.** It lacks LEGIT, CACHED, ABORTS and WIKI. Trying a word costs nothing.
- **A damaged save looks like a new player's.** With the last five characters cut off it, the page
  shows no stars and says nothing. The old text is kept in storage, but the page never offers it.
- **On a phone on its side, Clear them can appear under the finger** that pressed Knock them all
  crooked, as at 640 by 280. A double tap is ignored, but a second tap half a second later clears
  everything.

## 2027-01-09, a second review, at 3741e59

One new bug, which needs the browser to be killed. None was found in ordinary play. The code hasn't
changed since the review above, so its two bugs are still open, and I didn't try them again.

I drove the released page in Chromium, where that review hadn't looked:

- 686 random steps in two tabs, with daily games, hints, links, new days and 24 clearings, against a
  model written apart from the code. The calendar's stars and marks, and both streaks, agreed after
  every step.
- Saves made by four earlier versions of the page, whose tabs stayed open through a clearing.
- Quitting the browser, and killing it, after a win and after a clearing.
- Midnight on six nights when the clocks change, a leap day, and a streak that runs into 2028.
- The result that's shown when copying is refused, keys pressed in a dialog that has lost the focus,
  changing shelf with a hint showing, large text, high contrast and a slow processor.
- That notes are played only with the sound on. I didn't listen to them.

### Bugs

**1. If the browser is killed soon after a win, the win is lost, and a streak can go with it.**

- Input: win the daily shelf on March 1, 2027, and quit the browser. On March 2, win that day's
  shelf, with ten seconds between moves. The page shows a streak of 2. Twenty seconds later, kill
  the browser's processes with `kill -9`, to stand for a crash or a forced quit. Open the page on
  March 3.
- Right answer: March 2 has its stars and its mark, and both streaks are 2. "No star is ever lost
  except by Clear them", and the only exceptions in README.md are full storage and two tabs that
  save at once.
- What it did: March 2 had no stars, moves or mark, the streak was 0 and the best streak 1. The page
  said nothing, and by then it was too late to earn the mark again.
- The house loses wins in the same way. A clearing can be lost too: with 6 stars, press Clear them
  and kill the browser about two seconds later. All 6 are back, though "Stars that were cleared come
  back only by a new winning move".
- The win was lost in all six runs that killed the browser 2 to 20 seconds after it. It was kept in
  the three that waited 40 seconds or more, and after an ordinary quit.

### For the owner to decide

- **Typing the space between the two words scrolls a short window.** At 960 by 480, as on a laptop
  that's zoomed to 200%, typing "tip " on TEA POT takes the tiles off the screen until the next
  letter.
- **Very large text doesn't fit a phone.** At 360 pixels wide with the browser's text at 150%, only
  11 pixels of the Sound button show, and the page can't be scrolled to the rest. Let it go can be
  cut off at its edge too. The top bar fits at 125%.
