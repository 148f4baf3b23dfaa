// The player's date, for the views that have to follow it.
import locale
import time { TimeOfDay }
import ./places

pub var today = places.today()

pub fn update() { @today = places.today() }

task turn_over_at_midnight {
  loop {
    tomorrow = @today.plus_days(1) else return
    midnight =
      locale.moment_at(tomorrow, TimeOfDay { hour: 0, minute: 0, second: 0, ms: 0 }) else return
    await sleep(max(midnight - Clock.now(), 1s))
    update()
  }
}

// A timer stops while the device sleeps.
task update_on_return {
  loop {
    await Window.wait_for(["focus", "visibilitychange"])
    update()
  }
}
