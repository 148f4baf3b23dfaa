// The buttons for second thoughts, and the table of weights.
import icons { Icon }
import ./letters { Material, letters_made_of, spell }
import ./session

pub view Tools() {
  <section class="tools" aria-label="Tools">
    <div class="buttons">
      // The second half of a double click mustn't give the letters away.
      <button
        disabled={session.game.stage() != :playing}
        on.click={if event.click_count < 2 { session.give_hint() }}
      >
        <Icon name={icons.lightbulb}/>
        if session.suggestion is none { "Hint" } else { "Show me" }
      </button>
      <button disabled={not session.can_undo} on.click={session.undo()}>
        <Icon name={icons.undo_2}/>"Undo"
      </button>
      <button disabled={session.game.route.moves() == 0} on.click={session.start_over()}>
        <Icon name={icons.rotate_ccw}/>"Restart"
      </button>
    </div>
    <Weights/>
  </section>
}

pub view Weights() {
  <dl class="weights" aria-label="What the letters weigh">
    for material in Material.all {
      <div>
        <dt><b class={material.name}>"{material.weight}"</b>{material.label}</dt>
        <dd>{spell(letters_made_of(material))}</dd>
      </div>
    }
  </dl>
}
