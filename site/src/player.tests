// How a page test plays, and reads the page. Its clock starts just after 09:00 UTC on
// March 1, 2027.
import test_tabs { BrowserTab, css }

// Wins at par, of the days around the one that a test starts on.
pub const february_28 = "FADES FRY, FADE AWRY, FADE ALLY"
pub const march_1 = "BUG MOTTO, BUGS ONTO, OURS ONTO"
pub const march_2 = "JOT PACTS, JOTS ACTS, JOTS JETS"

pub fn tile(at: Int) -> Text { css("#tile-{at}") }

pub fn tiles(tab: BrowserTab) -> Text { tab.texts(css(".tile .letter")).join("") }

pub fn totals(tab: BrowserTab) -> Text { tab.texts(css(".total")).join(" ") }

pub fn notice(tab: BrowserTab) -> Text { tab.texts(css(".notice")).join("") }

// Types over the tiles, starting with the first.
pub fn write(tab: BrowserTab, letters: Str) {
  tab.click(tile(0))
  for letter in letters.chars { tab.press("{letter}") }
}

pub fn make_move(tab: BrowserTab, letters: Str) {
  write(tab, letters)
  tab.press("enter")
}

// Plays through levels that are written as on the ticket, with commas between them.
pub fn make_moves(tab: BrowserTab, levels: Str) {
  for level in levels.split(',') { make_move(tab, level.replace(" ", "").lower_ascii()) }
}

// Asks for a hint, has its letters pencilled in and makes the move.
pub fn follow_hint(tab: BrowserTab) {
  for key in ["?", "?", "enter"] { tab.press(key) }
}

// The stars of the win that's on the screen.
pub fn stars_won(tab: BrowserTab) -> Int { tab.count(css(".award .earned")) }

// The streak and then the best streak, in the part of the page that's named.
pub fn streaks(tab: BrowserTab, part: Str = ".ending") -> Text {
  tab.texts(css("{part} .streaks dd")).join(" and ")
}

pub fn ticket(tab: BrowserTab) -> List<Text> { tab.texts(css(".ticket .words")) }

pub fn moves_left(tab: BrowserTab) -> Text { tab.texts(css(".allowance b")).join("") }

pub fn cell(day: Str) -> Text { css("#day-{day}") }

// What a day's square shows, with an o for its mark.
pub fn square(tab: BrowserTab, day: Str) -> Text {
  "*".repeat(tab.count(css("#day-{day} .earned")))
    + tab.texts(css("#day-{day} small")).join("")
    + "o".repeat(tab.count(css("#day-{day} .bubble")))
}

// Turns the calendar back as far as a day, and chooses it.
pub fn choose_day(tab: BrowserTab, day: Str) {
  tab.click("Calendar")
  while tab.count(cell(day)) == 0 { tab.click("Previous month") }
  tab.click(cell(day))
}

pub const knock_button = "Knock them all crooked"

pub fn clear_them(tab: BrowserTab) {
  for button in ["Shelves", knock_button, "Clear them"] { tab.click(button) }
}

pub const no_stars = "0 of 24 shelves straight, 0 of 72 stars"

// What Shelves says of the whole house.
pub fn look_up_tally(tab: BrowserTab) -> Text {
  tab.click("Shelves")
  shown = tab.texts(css(".tally")).join("")
  tab.click("Close")
  shown
}

// With `saying`, this also checks the rest of the shelf's label, as in "par 1, 2 stars".
pub fn open_shelf(tab: BrowserTab, name: Str, saying: Str? = none) {
  tab.click("Shelves")
  tab.click(if saying is some(rest) { "{name}, {rest}" } else { css(".choice", showing: name) })
}

pub fn is_warning(tab: BrowserTab) -> Bool {
  tab.is_visible("Your changes couldn't be saved on this device.")
}
