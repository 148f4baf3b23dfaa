// Keeps the player's games in the browser's storage, which every tab shares.
import json
import storage
import ./marks { Marks }
import ./progress { Progress }
import ./saves { Saves }
import ./warning

const progress_key = "progress"

// The marks are saved apart, and only by a daily win or a clearing. So they outlast two tabs that
// save a move at once, and a tab that still has an older page, which would drop any field that it
// didn't know.
const marks_key = "marks"

// These are only for writing. Once a slot has failed to save, it stops reading what others save.
live progress_slot = storage.slot(progress_key, Progress(), shows_notice: false)
live marks_slot = storage.slot(marks_key, Marks(), shows_notice: false)
live other_tabs = storage.watch("", on.outside_change: catch_up())

// What the storage held when this tab last read or wrote it.
var stored = read()

// The same, with whatever this tab hasn't been able to save yet.
pub var latest = @stored

// The change sees what's newest, even if this tab has been asleep.
pub fn change<R: Owned>(make_change: fn(edit Saves) -> R) -> R {
  catch_up()
  outcome = make_change(edit @latest)
  write()
  if @latest == @stored { warning.show.stop() } else { warning.show() }
  outcome
}

fn read() -> Saves {
  Saves {
    marks: json.try_decode<Marks>(Storage.get(:local, marks_key) else "") else Marks(),
    progress: json.try_decode<Progress>(Storage.get(:local, progress_key) else "") else Progress(),
  }
}

fn catch_up() {
  now = read()
  @latest.catch_up(@stored, now)
  @stored = now
}

fn write() {
  write_progress()
  write_marks()
}

fn write_marks() {
  if @latest.marks == @stored.marks { return }
  @marks_slot.set(@latest.marks)
  if not @marks_slot.has_failed { @stored.marks = @latest.marks }
}

fn write_progress() {
  if @latest.progress == @stored.progress { return }
  @progress_slot.set(@latest.progress)
  if not @progress_slot.has_failed { @stored.progress = @latest.progress }
}
