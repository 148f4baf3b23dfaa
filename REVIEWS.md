# Reviews

## 2027-01-09, at cdd1828

Two bugs, and both need the site's storage to have been full. None was found in ordinary play.

I drove the built page in Chromium, and tried:

- 960 random steps over all 24 shelves, against a model of the rules written apart from the code.
  The moves, totals, stars and 153 hints' "can it be done" all agreed. So did the par of every shelf
  in the house and every day of 2027. The hardest hints that I could find took under 0.1 s.
- Clearing while another tab was frozen, in the Back cache or saving at the same moment.
- Full, blocked and damaged storage, 13 good and bad links, a change of time zone with the page
  open, five other languages, keys typed behind the question, double clicks and taps through
  dialogs, small phones and dark mode.

To fill the storage, I wrote the longest text that fitted under another key.

### Bugs

**1. After one failed save, a tab can lose every later win without a warning.**

- Input: win TEA POT, press Next shelf and open a second tab. Fill the storage, and play JAMS BOON
  in the first tab, which says that it couldn't be saved. Free the storage. Open OX TAIL in the
  second tab. In the first, press Dismiss, play JAMS BODY, win HOT SCONE by JOTS CONE, JOTS COVE,
  and reload.
- Right answer: "3 of 24 shelves straight, 9 of 72 stars", as it is if the second tab does nothing.
  There was room for both wins, and "No star is ever lost except by Clear them". README.md allows
  that a tab's work stays in that tab when the storage is full, but only with the page saying so.
- What it did: it showed 9 stars and no warning at either win, and 3 stars after the reload.
  **Clear them** in such a tab says "Every shelf is crooked again." and shows no stars, also with no
  warning, and the old stars are back after a reload.

**2. A late win can become "won on the day", and count toward the streak.**

- Input: on March 1, 2027, with nothing saved, open `?day=2027-02-28` and play FADES FRY, FADE AWRY.
  Fill the storage, play FADE ALLY, press Restart and reload. It also happens without Restart, if
  the storage has room for 20 more characters at the win.
- Right answer: February 28 isn't marked, and both streaks are 0, as the page showed before the
  reload. "A win on any other date earns its stars but not the mark."
- What it did: the calendar says "February 28, 2027, 3 stars, won on the day", and both streaks
  are 1. The page had warned that it couldn't save, but not that it would invent a mark.

### For the owner to decide

README.md names the first four, and I saw each happen.

- **A hint outlasts a clearing, unseen.** Take a hint on TEA POT, play TO SPOT, clear them, and win
  by TIP POT. That earns two stars, "with a hint". Nothing shows beforehand that the star has gone,
  though the player may have come back months later to start afresh.
- **A tab that was left open can wipe a game.** With GLUE BOTTLE open in two tabs, make three moves
  in one and press Hint in the other. After a reload, the three moves have gone.
- **Cleared stars can come back** if another tab saves a move at the same moment. It took a script,
  and two saves within 2 ms, so a person is unlikely to meet it.
- **The word list has gaps.** It lacks LEGIT, CACHED, ABORTS and WIKI. Trying a word costs nothing.
- **A damaged save looks like a new player's.** With the last five characters cut off it, the page
  shows no stars and says nothing. The old text is kept in storage, but the page never offers it.
- **On a phone on its side, Clear them can appear under the finger** that pressed Knock them all
  crooked, as at 640 by 280. A double tap is ignored, but a second tap half a second later clears
  everything.
