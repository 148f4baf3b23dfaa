// How to play, with a worked example that's drawn from the real rules.
import widgets/shortcuts
import ./keys
import ./letters { Letter, material_of, spell }
import ./level { forecast }
import ./panel { Panel }
import ./route { Route }
import ./session
import ./tools { Weights }

const example = Route.read("wax paper, waxy apes, wary apex") else panic("the example is illegal")

var is_open = false

pub fn show() { @is_open = true }

pub view Help() {
  if not @is_open { return }

  <Panel title="How to play" on.close={@is_open = false}>
    <p class="lead-in">
      "The space between the two words is a bubble. Coax it to the center mark with the same "
      "weight on both sides, and the shelf will hang straight."
    </p>
    <Example/>
    <div class="notes">
      <section>
        <h3>"Good to know"</h3>
        <ul>
          <li>
            "A drifting bubble hands a letter to the heavier word, "
            "so the winning move is always a tie."
          </li>
          <li>
            "A tie away from the center holds the bubble still while you get the letters ready."
          </li>
          <li>"A move may change nothing, if the drift alone makes two words."</li>
          <li>"Trying letters is free, and Undo gives a move back."</li>
          <li>
            "Par is the fewest moves possible. "
            "You get a star for finishing, one for par and one for taking no hint."
          </li>
        </ul>
      </section>
      <section>
        <h3>"Weights"</h3>
        <Weights/>
      </section>
      <section class="wide-only">
        <h3>"Keys"</h3>
        <p>"Type over the tiles, move with the arrows, and press Enter to let the bubble go."</p>
        <shortcuts.Sheet commands={keys.commands}/>
      </section>
    </div>
    <div class="notes days">
      <section>
        <h3>"The calendar"</h3>
        <p>
          "There's a new shelf every day, and the calendar has them all, from January 1, 2027 to "
          "today. Each day shows its best stars, or that it's under way. Choose one to catch up, "
          "and after a win, Copy result lets you challenge a friend. "
          <span class="wide-only">
            "The arrows move between days, and Page Up and Page Down between months."
          </span>
        </p>
      </section>
      <section>
        <h3>"Your streak"</h3>
        <p>
          "Win a day's shelf on its own date, before your midnight, and the day gets a green "
          "bubble. A later win earns its stars, but no bubble. Your streak is the number of days in "
          "a row with a bubble, up to today, or up to yesterday until you've won today's. Your best "
          "streak is the longest that you've had. The house's shelves don't count."
        </p>
      </section>
    </div>
  </Panel>
}

pub view Welcome() {
  if session.place is not :house(0) | :daily(_) or session.progress.has_any_star() { return }

  <p class="welcome" class.beside={session.place is :house(_)}>
    <b>"The space between the words is a bubble, and it drifts toward the lighter one. "</b>
    "Pick a tile, then a new letter for it. "
    <button class="link" on.click={show()}>"See an example"</button>
  </p>
}

view Example() {
  (start, drifted, solved) = (example.levels[0], example.levels[1], example.levels[2])

  <ol class="example">
    <li>
      <Row letters={drifted.letters} before={start.letters} bubble={start.bubble}/>
      <p>
        <b>"Change up to two letters."</b>
        " Here {start.text()} has had two changed, and the sides are weighed as they now stand."
      </p>
    </li>
    <li>
      <Row letters={drifted.letters} before={drifted.letters} bubble={drifted.bubble}/>
      <p>
        <b>"The bubble drifts one place"</b>
        " toward the side that was lighter. Both pieces must then be in the word list."
      </p>
    </li>
    <li>
      <Row letters={solved.letters} before={drifted.letters} bubble={solved.bubble}/>
      <p>
        <b>"On a tie it stays put."</b>
        " Make a tie at the center before your moves run out, and you've won."
      </p>
    </li>
  </ol>
}

view Row(letters: [Letter], before: [Letter], bubble: Int) {
  weights = forecast(letters, bubble)

  <div class="tiles" role="img" aria-label="{spell(letters[..bubble])} {spell(letters[bubble..])}">
    for at, letter in letters key at {
      if at == bubble { <span class="bubble"></span> }
      <span class={material_of(letter).name} class.changed={letter != before[at]}>
        <b>{spell([letter])}</b>
        <small>"{material_of(letter).weight}"</small>
      </span>
    }
  </div>
  <p class="totals">"{weights.left_weight} against {weights.right_weight}"</p>
}
