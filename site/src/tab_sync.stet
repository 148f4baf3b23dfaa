// This tab's copy of the saves, which is kept in step with what other tabs save.
import storage
import ./backup
import ./local_storage
import ./saves { Saves }
import ./warning

// What the storage held when this tab last read or wrote it.
var stored = local_storage.read()

// The same, with whatever this tab hasn't been able to save yet.
pub var saves = @stored

live other_tabs = storage.watch("", on.outside_change: catch_up())

pub fn is_all_stored() -> Bool { @saves == @stored }

pub fn catch_up() {
  now = local_storage.read()
  @saves.catch_up(@stored, now)
  @stored = now
}

// Everything that the player does is saved through this. The change sees what's newest, even if
// this tab has been asleep.
pub fn change<R: Owned>(make_change: fn(edit Saves) -> R) -> R {
  catch_up()
  outcome = make_change(edit @saves)
  @stored = local_storage.write(@saves, @stored)
  if is_all_stored() { warning.show.stop() } else { warning.show() }
  backup.update(has_played: true)
  outcome
}

pub fn restore(backed_up: Saves) {
  @saves = backed_up
  @stored = local_storage.write(@saves, @stored)
}
