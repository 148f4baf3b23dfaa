// A copy of what's saved, for a browser that's killed. That can lose its last minute of local
// storage, but not a file. Each backup has a number, which is put in local storage after the saves
// that it holds, so a backup with a higher number than that has something that was lost.
import browser
import json { Json }
import ./saves { Saves }

const key = "backup"

pub data Backup { number: Int = 0, saves: Saves = Saves {} }
pub Backup is Json { is_saved = true }

pub fn stored_number() -> Int { Storage.get(:local, key)?.to_int() else 0 }

// This is none if the browser refuses to look. A backup that can't be read is as good as no backup.
pub fn read_backup() -> Backup? {
  match await Storage.get_file(key) {
    :found(file) => json.try_decode<Backup>(await Files.read_text(file) else "") else Backup {}
    :missing => Backup {}
    :failed(_) => none
  }
}

pub fn write_backup(backup: Backup) -> Bool {
  Storage.set(:local, key, "{backup.number}")
    and await Storage.set_file(key, File([json.encode(backup)], "backup.json"))
}
