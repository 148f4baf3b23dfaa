// The player's date. No other file reads the clock.
import locale
import time { Date, TimeOfDay }

// The date as it was last read. It's for the views and the vars' first values, which can't call
// `today`, and for moving about in the calendar that's showing.
pub var shown_date = read_clock()

// Whatever acts on the date asks for it here, since a device can sleep past midnight, or have its
// clock changed, without the page hearing of it. Asking brings the views up to date too.
pub fn today() -> Date {
  @shown_date = read_clock()
  @shown_date
}

fn read_clock() -> Date { locale.local_date(Clock.now()) else time.date(Clock.now()) }

task turn_over_at_midnight {
  loop {
    tomorrow = today().plus_days(1) else return
    midnight =
      locale.moment_at(tomorrow, TimeOfDay { hour: 0, minute: 0, second: 0, ms: 0 }) else return
    await sleep(max(midnight - Clock.now(), 1s))
  }
}

// A timer stops while the device sleeps.
task catch_up_on_return {
  loop {
    await Window.wait_for(["focus", "visibilitychange"])
    _ = today()
  }
}
