// The steps of locking a file that others may lock or replace.
import io
import system { Disk, Lock }

// Takes an exclusive flock. Returns false if anyone else has one for all of `wait`.
pub fn try_flock(file: io.File, wait: Duration = 0s) -> Bool {
  file.lock(wait) catch io.Error { reason: :busy, .. } { return false }
  true
}

// A lock can be past a file's end. These ranges are as far as `Disk.lock` reaches.
const range_size = 1 << 61
const range_starts = [0, range_size, 2 * range_size]

// Sets an fcntl lock on all of the file. Returns false if anyone else has one, even to read.
pub fn try_fcntl(file: io.File, mode: Lock) -> Bool {
  for at in range_starts {
    match Disk.lock(file.handle, at, range_size, mode) {
      :done => {}
      :failed(:busy) => return false
      :failed(reason) => fail file.error(reason)
    }

    if mode is :shared {
      match Disk.is_locked(file.handle, at, range_size) {
        :unlocked => {}
        :locked => return false
        :failed(reason) => fail file.error(reason)
      }
    }
  }

  true
}

// If someone saved between the open and the lock, the locked file has been replaced.
pub fn has_name(players: io.Folder, file_name: Str, file: io.File) -> Bool {
  players.stat(file_name) is some(current) and current.is_same_file(file.stat())
}
