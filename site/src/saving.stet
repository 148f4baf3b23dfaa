// Keeps the player's games in the browser's storage, which every tab shares.
import json
import storage
import ./backup { Backup, read_backup, stored_number, write_backup }
import ./marks { Marks }
import ./progress { Progress }
import ./saves { Saves }
import ./warning

const progress_key = "progress"

// The marks are saved apart, and only by a daily win or a clearing. So they outlast two tabs that
// save a move at once, and a tab that still has an older page, which would drop any field that it
// didn't know.
const marks_key = "marks"

// These are only for writing. Once a slot has failed to save, it stops reading what others save.
live progress_slot = storage.slot(progress_key, Progress(), shows_notice: false)
live marks_slot = storage.slot(marks_key, Marks(), shows_notice: false)
live other_tabs = storage.watch("", on.outside_change: catch_up())

// What the storage held when this tab last read or wrote it.
var stored = read()

// The same, with whatever this tab hasn't been able to save yet.
pub var latest = @stored

// The backup as this tab last read or wrote it, once it has been read.
var last_backup: Backup? = none
var number_at_opening = stored_number()
var has_changed = false

// The page opened on what a kill had left, and `latest` has since been put right.
pub var is_restored = false

// The change sees what's newest, even if this tab has been asleep.
pub fn change<R: Owned>(make_change: fn(edit Saves) -> R) -> R {
  catch_up()
  outcome = make_change(edit @latest)
  write()
  if @latest == @stored { warning.show.stop() } else { warning.show() }
  @has_changed = true
  back_up()
  outcome
}

task back_up_on_opening { back_up() }

// The backup is never written until it has been read, since it may have what a kill took.
action back_up() {
  restart if running

  if @last_backup is none and await read_backup() is some(found) {
    @last_backup = found
    catch_up()
    if found.number > @number_at_opening { restore(found) }
  }

  if not await update_backup() and @has_changed { warning.show() }
}

// Another tab may have restored it already. Either way, it replaces anything that was done here in
// the moment that it took to read.
fn restore(backup: Backup) {
  if backup.number > stored_number() {
    @latest = backup.saves
    write()
  }

  if @has_changed or @latest != @stored { warning.show() }
  @is_restored = true
}

fn update_backup() -> Bool {
  last = @last_backup else return false
  if @latest != @stored { return false }
  if last.number == stored_number() and last.saves == @stored { return true }
  next = Backup { number: max(last.number, stored_number()) + 1, saves: @stored }
  if not await write_backup(next) { return false }
  @last_backup = next
  true
}

fn read() -> Saves {
  Saves {
    marks: json.try_decode<Marks>(Storage.get(:local, marks_key) else "") else Marks(),
    progress: json.try_decode<Progress>(Storage.get(:local, progress_key) else "") else Progress(),
  }
}

fn catch_up() {
  now = read()
  @latest.catch_up(@stored, now)
  @stored = now
}

// Stars that the saved marks know nothing of pass for a win on the day, so the marks go first.
fn write() {
  claim before write_progress() { last write_marks() returned true }

  if write_marks() { write_progress() } else { write_if_cleared(@latest) }
}

fn write_marks() -> Bool {
  if @latest.marks == @stored.marks { return true }
  @marks_slot.set(@latest.marks)
  if @marks_slot.has_failed { return false }
  @stored.marks = @latest.marks
  true
}

fn write_progress() {
  if @latest.progress == @stored.progress { return }
  @progress_slot.set(@latest.progress)
  if not @progress_slot.has_failed { @stored.progress = @latest.progress }
}

// A clearing may make room for its marks. If it doesn't, it's taken back, since some of them may
// rest on the stars. This goes around the slots, whose own notes could take up that room.
fn write_if_cleared(saves: Saves) {
  claim if saves.progress.has_any_star() { Storage.set never called }

  if saves.progress.has_any_star() { return }
  before = Storage.get(:local, progress_key)
  if not Storage.set(:local, progress_key, json.encode(saves.progress)) { return }
  if Storage.set(:local, marks_key, json.encode(saves.marks)) {
    @stored = saves
  } else {
    _ = Storage.set(:local, progress_key, before)
  }
}
