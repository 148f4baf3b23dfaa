// The wall calendar, from which to choose a day's shelf.
import icons { Icon }
import locale
import time { Date }
import ./days { Standing, first_day, has_shelf, nearest_day, standings_in }
import ./panel { Panel }
import ./session
import ./stars { Stars }
import ./streak_counts { StreakCounts }
import ./wall_clock

var is_open = false

// The day that Tab stops at, whose month is the one that's showing.
var cursor = first_day
live month = @cursor.year_month()

pub fn show() {
  today = wall_clock.today()
  @cursor = nearest_day(if session.place is :daily(day) { day } else { today }, today)
  @is_open = true
  focus_cursor()
}

fn go_to(day: Date) { @cursor = nearest_day(day, wall_clock.shown_date) }

fn focus_cursor() { Window.focus("day-{@cursor}") }

fn can_turn(months: Int) -> Bool {
  next = @month.plus_months(months) else return false
  has_shelf(next.first_day(), wall_clock.shown_date)
}

fn turn(months: Int) {
  go_to(@cursor.plus_months(months) else return)

  // The button that was pressed can't keep the focus once it's disabled.
  if not can_turn(months) { focus_cursor() }
}

// list_keys won't do here, since the arrows go two ways and on into other months.
fn day_after_key(key: Str, day: Date) -> Date? {
  match key {
    "ArrowLeft" => day.plus_days(-1)
    "ArrowRight" => day.plus_days(1)
    "ArrowUp" => day.plus_days(-7)
    "ArrowDown" => day.plus_days(7)
    "Home" => day.monday()
    "End" => day.monday().plus_days(6)
    "PageUp" => day.plus_months(-1)
    "PageDown" => day.plus_months(1)
    else => none
  }
}

fn press(event: KeyEvent, day: Date) {
  if event.ctrl or event.meta or event.alt { return }
  go_to(day_after_key(event.key, day) else return)
  event.prevent_default()
  focus_cursor()
}

// The dialog hands the focus back as it closes, so the shelf has to be opened after that.
action choose(day: Date) {
  skip if running

  // The date can go back while the calendar is open, as it may on a flight west.
  if not has_shelf(day, wall_clock.today()) { return }
  @is_open = false
  await next_draw()
  session.open(:daily(day))
}

pub view Calendar() {
  if not @is_open { return }

  <Panel title="Calendar" is_narrow={true} on.close={@is_open = false}>
    <div class="backdrop">
      <svg class="hanger" viewBox="-100 -6 200 30" aria-hidden="true">
        <path d="M-92 26L0 0L92 26"/>
        <circle r="4.5"/>
      </svg>
      <div class="sheet">
        <div class="batten">
          <button
            class="icon"
            aria-label="Previous month"
            disabled={not can_turn(-1)}
            on.click={turn(-1)}
          >
            <Icon name={icons.chevron_left}/>
          </button>
          <h3 id="month" aria-live="polite">{locale.date(@cursor, :month_and_year)}</h3>
          <button
            class="icon"
            aria-label="Next month"
            disabled={not can_turn(1)}
            on.click={turn(1)}
          >
            <Icon name={icons.chevron_right}/>
          </button>
        </div>
        <Month/>
        <div class="foot">
          <StreakCounts/>
          <p class="legend"><span class="bubble"></span>"Won on the day"</p>
        </div>
      </div>
    </div>
  </Panel>
}

view Month() {
  live standings = standings_in(@month, session.progress)

  <div class="month" role="group" aria-labelledby="month">
    for weekday in 1..=7 {
      <span class="weekday" aria-hidden="true">{locale.weekday_name(weekday, short: true)}</span>
    }
    for blank in 1..@month.first_day().weekday() { <span class="blank"></span> }
    for day in @month.first_day().through(@month.last_day()) key day.day {
      <Day day={day} standing={@standings.get(day)}/>
    }
  </div>
}

view Day(day: Date, standing: Standing?) {
  is_marked = session.marked.has(day)
  result = match standing {
    some(:won(stars)) => ", {stars.with_noun("star", "stars")}"
    some(:under_way) => ", under way"
    none => ""
  }

  <button
    id="day-{day}"
    class="plain day"
    class.straight={standing is some(:won(_))}
    class.open={session.place == :daily(day)}
    aria-label="{locale.date(day, :full)}{result}{if is_marked { ", won on the day" } else { "" }}"
    aria-current={if day == wall_clock.shown_date { "date" }}
    disabled={not has_shelf(day, wall_clock.shown_date)}
    tabindex={if day == @cursor { 0 } else { -1 }}
    on.keydown={press(event, day)}
    on.click={choose(day)}
  >
    <b>"{day.day}"</b>
    if is_marked { <span class="bubble"></span> }
    match standing {
      some(:won(stars)) => <Stars count={stars}/>
      some(:under_way) => <small>"under way"</small>
      none => {}
    }
  </button>
}
