// The job ticket, with a line for each move that's allowed.
import ./letters { spell, total_weight }
import ./level { Level }
import ./places { place_title }
import ./session

pub view Ticket() {
  puzzle = session.game.puzzle
  levels = session.game.route.levels

  <section class="ticket" aria-label="Your moves">
    <h2>{place_title(session.place)}</h2>
    <p class="allowance">
      <b>"{session.game.moves_left().with_noun("move", "moves")} left"</b>
      <span>"Par {puzzle.par()}"</span>
    </p>
    <ol start="0">
      for move in 0..=puzzle.allowance {
        <li class.par={move == puzzle.par()}>
          <span class="move">
            if move > 0 { "{move}" }
          </span>
          if levels.get(move) is some(level) {
            <Entry level={level} before={levels[max(move - 1, 0)]}/>
          }
        </li>
      }
    </ol>
  </section>
}

view Entry(level: Level, before: Level) {
  (left, right) = (level.letters[..level.bubble], level.letters[level.bubble..])

  <span class="words">
    for at, letter in level.letters key at {
      if at == level.bubble { " " }
      if letter == before.letters[at] { {spell([letter])} } else { <mark>{spell([letter])}</mark> }
    }
  </span>
  <span class="weights">"{total_weight(left)} : {total_weight(right)}"</span>
}
