// Reads and writes the saves in the browser's local storage, in an order that's safe if it fills.
import json
import storage
import ./marks { Marks }
import ./progress { Progress }
import ./saves { Saves }

const progress_key = "progress"

// The marks are saved apart, and only by a daily win or a clearing. So they outlast two tabs that
// save a move at once, and a tab that still has an older page, which would drop any field that it
// didn't know.
const marks_key = "marks"

// A slot sets aside any text that it can't read before it writes over it. These are no use for
// reading, since a slot that has failed to save stops hearing what other tabs save.
live progress_slot = storage.slot(progress_key, Progress(), shows_notice: false)
live marks_slot = storage.slot(marks_key, Marks(), shows_notice: false)

pub fn read() -> Saves {
  Saves {
    marks: json.try_decode<Marks>(Storage.get(:local, marks_key) else "") else Marks(),
    progress: json.try_decode<Progress>(Storage.get(:local, progress_key) else "") else Progress(),
  }
}

// Writes as much of `saves` as fits. The storage holds `stored` before, and the result after.
pub fn write(saves: Saves, stored: Saves) -> Saves {
  // Stars that the saved marks know nothing of pass for a win on the day, so the marks go first.
  claim before write_progress(_, _) { last write_marks returned true }
  claim if saves.progress.has_any_star() { make_room_for_marks never called }

  if write_marks(saves, stored) {
    if write_progress(saves, stored) { saves } else { Saves { ..stored, marks: saves.marks } }
  } else if not saves.progress.has_any_star() and make_room_for_marks(saves) {
    saves
  } else {
    stored
  }
}

fn write_marks(saves: Saves, stored: Saves) -> Bool {
  if saves.marks == stored.marks { return true }
  @marks_slot.set(saves.marks)
  not @marks_slot.has_failed
}

fn write_progress(saves: Saves, stored: Saves) -> Bool {
  if saves.progress == stored.progress { return true }
  @progress_slot.set(saves.progress)
  not @progress_slot.has_failed
}

// Games with no stars, as after a clearing, are safe to write first, and may leave room for the
// marks. If they don't, the old games are put back, since some marks may rest on their stars.
// This is the one write that a slot can't do, because its own notes could take up that room.
fn make_room_for_marks(saves: Saves) -> Bool {
  old_games = Storage.get(:local, progress_key)
  if not Storage.set(:local, progress_key, json.encode(saves.progress)) { return false }
  if Storage.set(:local, marks_key, json.encode(saves.marks)) { return true }
  _ = Storage.set(:local, progress_key, old_games)
  false
}
