// Where a move is put together: what it would do, and the letters to make it with.
import icons { Icon }
import ./ending { OutOfMoves, Solved }
import ./letters { Letter, material_of, read_letters, spell }
import ./session
import ./wording
import ./words { is_word }

const key_rows =
  ["qwertyuiop", "asdfghjkl", "zxcvbnm"].map(row => read_letters(row) else panic("not letters"))

pub view Bench() {
  <section class="bench" aria-label="Your move">
    match session.game.stage() {
      :playing => <NextMove/>
      :solved => <Solved/>
      :out_of_moves => <OutOfMoves/>
    }
  </section>
}

view NextMove() {
  level = session.game.level()
  guidance =
    session.suggestion.map(next => wording.describe_hint(level, next)) else wording.advice(level)

  <p class="notice" class.complaint={session.complaint is not none} role="status">
    {session.complaint else guidance}
  </p>
  <Preview/>
  <Keyboard/>
}

view Preview() {
  forecast = session.game.forecast()
  (left, right) = (session.game.draft[..forecast.bubble], session.game.draft[forecast.bubble..])

  <div class="preview">
    <div aria-live="polite" aria-atomic="true">
      <p class="forecast">{wording.describe_forecast(forecast)}</p>
      <p class="pieces"><Piece letters={left}/><span class="gap"></span><Piece letters={right}/></p>
    </div>
    // The second half of a double click mustn't spend a second move.
    <button
      class="release"
      class.ready={session.game.can_release()}
      on.click={if event.click_count < 2 { session.release() }}
    >
      "Let it go"
    </button>
  </div>
}

view Piece(letters: [Letter]) {
  is_known = is_word(letters)

  // Until the player has pencilled something, it's no mistake of theirs.
  is_mistake = not is_known and session.has_pencilled

  <span class="piece" class.known={is_known} class.mistake={is_mistake}>
    <b>
      if letters.is_empty() { "nothing" } else { {spell(letters)} }
    </b>
    if is_known { <Icon name={icons.check}/> } else if is_mistake { <Icon name={icons.x}/> }
    <span class="sr-only">
      if is_known { "is a word." } else { "isn't in the word list." }
    </span>
  </span>
}

// These keys are left out of the tab order, since anyone who's tabbing can type.
view Keyboard() {
  <div class="keyboard" role="group" aria-label="Letters">
    for index, row in key_rows key index {
      <div class="keys">
        for letter in row { <Key letter={letter}/> }
        if index == key_rows.size - 1 {
          <button
            class="plain key put-back"
            tabindex="-1"
            aria-label="Put a letter back"
            disabled={not session.has_pencilled}
            on.click={session.put_back()}
          >
            <Icon name={icons.delete}/>
          </button>
        }
      </div>
    }
  </div>
}

view Key(letter: Letter) {
  material = material_of(letter)

  <button
    class="plain key {material.name}"
    tabindex="-1"
    aria-label="{spell([letter])}, weight {material.weight}"
    on.click={session.tap_letter(letter)}
  >
    <b>{spell([letter])}</b>
    <small>"{material.weight}"</small>
  </button>
}
