// A copy of what's saved, for a browser that's killed. That can lose its last minute of local
// storage, but not a file. Each backup has a number, which is put in local storage after the saves
// that it holds, so a backup with a higher number than that has something that was lost.
//
// Stet's `:unsent` area outlasts a kill too, but it has other keys, so a tab with an older page
// would no longer share its games with the rest.
import browser
import json { Json }
import ./saves { Saves }
import ./tab_sync
import ./warning

const key = "backup"

pub data Backup { number: Int = 0, saves: Saves = Saves {} }
pub Backup is Json { is_saved = true }

// The file is never written until it has been read, since it may have what a kill took. From then
// on, this has the backup that this tab last read or wrote.
type BackupFile = unread(number_at_opening: Int) | known(Backup)

var file = BackupFile.unread(stored_number())

// The page opened on what a kill had left, and the saves have since been put right.
pub var is_restored = false

task update_on_opening { update(has_played: false) }

// Restores the backup if the page opened after a kill, and then brings it up to date. Until the
// player has done something, there's no reason to warn them that it can't be kept.
pub action update(has_played: Bool) {
  restart if running

  if @file is :unread(number_at_opening) and await read_file() is some(found) {
    @file = :known(found)
    tab_sync.catch_up()
    if found.number > number_at_opening { restore(found, has_played) }
  }

  if not await write_file() and has_played { warning.show() }
}

// Another tab may have restored it already. Either way, it replaces anything that was done here in
// the moment that it took to read.
fn restore(backup: Backup, has_played: Bool) {
  if backup.number > stored_number() { tab_sync.restore(backup.saves) }
  if has_played or not tab_sync.is_all_stored() { warning.show() }
  @is_restored = true
}

fn stored_number() -> Int { Storage.get(:local, key)?.to_int() else 0 }

// This is none if the browser refuses to look. A backup that can't be read is as good as no backup.
fn read_file() -> Backup? {
  match await Storage.get_file(key) {
    :found(found) => json.try_decode<Backup>(await Files.read_text(found) else "") else Backup {}
    :missing => Backup {}
    :failed(_) => none
  }
}

// Returns whether the file now has all of this tab's saves. It takes only what local storage has.
fn write_file() -> Bool {
  :known(last) = @file else return false
  if not tab_sync.is_all_stored() { return false }
  if last.number == stored_number() and last.saves == tab_sync.saves { return true }
  next = Backup { number: max(last.number, stored_number()) + 1, saves: tab_sync.saves }
  if not Storage.set(:local, key, "{next.number}") { return false }
  if not await Storage.set_file(key, File([json.encode(next)], "backup.json")) { return false }
  @file = :known(next)
  true
}
