// How a page test plays, and reads the page.
import test_tabs { BrowserTab, css }

pub fn tile(at: Int) -> Text { css("#tile-{at}") }

pub fn tiles(tab: BrowserTab) -> Text { tab.texts(css(".tile .letter")).join("") }

pub fn totals(tab: BrowserTab) -> Text { tab.texts(css(".total")).join(" ") }

pub fn notice(tab: BrowserTab) -> Text { tab.texts(css(".notice")).join("") }

// Types over the tiles, starting with the first.
pub fn write(tab: BrowserTab, letters: Str) {
  tab.click(tile(0))
  for letter in letters.chars { tab.press("{letter}") }
}

pub fn make_move(tab: BrowserTab, letters: Str) {
  write(tab, letters)
  tab.press("enter")
}

pub fn ticket(tab: BrowserTab) -> List<Text> { tab.texts(css(".ticket .words")) }

pub fn moves_left(tab: BrowserTab) -> Text { tab.texts(css(".allowance b")).join("") }
