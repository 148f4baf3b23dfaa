// What the physical keyboard does.
import widgets/list_keys
import widgets/shortcuts { Command }
import ./letters { read_letters }
import ./session

pub type Shortcut = put_back | put_all_back | undo | hint

pub const commands: List<Command<Shortcut>> = [
  Command { id: :put_back, label: "Put a letter back", keys: "backspace" },
  Command { id: :put_all_back, label: "Put both letters back", keys: "escape" },
  Command { id: :undo, label: "Undo", keys: "mod+z" },
  Command { id: :hint, label: "Take a hint", keys: "?" },
]

var listener = shortcuts.Listener()

pub fn press(event: KeyEvent) {
  if @listener.press(event, commands) is some(shortcut) {
    // A key that's held down mustn't go on to give the hint's letters away.
    if shortcut != :hint or not event.repeat { run(shortcut) }
    return
  }

  if event.ctrl or event.meta or event.alt { return }
  if read_letters(event.key) is some([letter]) {
    event.prevent_default()
    session.type_letter(letter)
  } else if list_keys.move_for(event.key, :row) is some(move) {
    event.prevent_default()
    count = session.game.draft.size
    if list_keys.item_after(move, session.cursor, count, :wrap, _ => true) is some(at) {
      session.select(at)
    }
  } else if event.target_is_self {
    release_on_enter(event)
  }
}

// Enter belongs to a button that has the focus, so only the tiles and the bare page use this. A
// key that's held down mustn't spend a second move.
pub fn release_on_enter(event: KeyEvent) {
  if event.key != "Enter" { return }
  event.prevent_default()
  if not event.repeat { session.release() }
}

fn run(shortcut: Shortcut) {
  match shortcut {
    :put_back => session.put_back()
    :put_all_back => session.put_all_back()
    :undo => session.undo()
    :hint => session.give_hint()
  }
}
