// Shows the streak and the best streak.
import ./session
import ./streak { streaks_of }
import ./wall_clock

pub view StreakCounts() {
  streaks = streaks_of(session.marked, wall_clock.shown_date)

  <dl class="streaks">
    <div><dt>"Streak"</dt><dd>"{streaks.current}"</dd></div>
    <div><dt>"Best streak"</dt><dd>"{streaks.best}"</dd></div>
  </dl>
}
