// The steps of locking a file that others may lock or replace.
import io
import system { Disk, Lock }

// Opens a player's file, and locks it until it's closed. Returns none if another program is using
// it.
pub fn open_locked(players: io.Folder, file_name: Str) -> io.File? {
  claim if succeeds and result is some(locked) {
    locked.name == players.name_of(file_name)
      and any try_lock(_, _, file) returned true { identical(file, locked) }
  }

  file = players.open(file_name)
  if try_lock(players, file_name, file) { file } else { none }
}

fn try_lock(players: io.Folder, file_name: Str, file: io.File) -> Bool {
  claim if succeeds and result { io.File.lock returned _ and Disk.lock returned :done }
  claim before io.File.lock(locked, _, is_shared) { identical(locked, file) and not is_shared }
  claim if succeeds and result {
    any io.Folder.is_open_for_writing(_, path) returned is_open {
      path == file_name and is_open != true
    }
  }

  if not try_flock(file) { return false }

  // On Linux, flock and fcntl locks don't see each other, so this takes one of each.
  if not try_fcntl(file, :shared) { return false }

  // What a program writes through an open descriptor after the save would go to the old file.
  if players.is_open_for_writing(file_name) == true { return false }

  has_name(players, file_name, file)
}

// Trades the shared fcntl lock from `open_locked` for an exclusive one, which lasts until the
// result is closed. That takes a descriptor that's open for writing, so it can't come before
// `try_lock` has looked for those. Returns none if another program is using the file.
pub fn shut_out_readers(players: io.Folder, file_name: Str, locked: io.File) -> io.File? {
  writable = players.open_to_write(file_name, create: false) catch e {
    if e.reason is :busy | :missing { return none }
    fail e
  }

  _ = try_fcntl(locked, :unlock)
  if not try_fcntl(writable, :exclusive) { return none }
  if has_name(players, file_name, writable) and writable.stat().is_same_file(locked.stat()) {
    writable
  } else {
    none
  }
}

// Takes an exclusive flock. Returns false if anyone else has one for all of `wait`.
pub fn try_flock(file: io.File, wait: Duration = 0s) -> Bool {
  file.lock(wait) catch io.Error { reason: :busy, .. } { return false }
  true
}

// A lock can be past a file's end. These ranges are as far as `Disk.lock` reaches.
const range_size = 1 << 61
const range_starts = [0, range_size, 2 * range_size]

// Sets an fcntl lock on all of the file. Returns false if anyone else has one, even to read.
pub fn try_fcntl(file: io.File, mode: Lock) -> Bool {
  for at in range_starts {
    match Disk.lock(file.handle, at, range_size, mode) {
      :done => {}
      :failed(:busy) => return false
      :failed(reason) => fail file.error(reason)
    }

    if mode is :shared {
      match Disk.is_locked(file.handle, at, range_size) {
        :unlocked => {}
        :locked => return false
        :failed(reason) => fail file.error(reason)
      }
    }
  }

  true
}

// If someone saved between the open and the lock, the locked file has been replaced.
pub fn has_name(players: io.Folder, file_name: Str, file: io.File) -> Bool {
  players.stat(file_name) is some(current) and current.is_same_file(file.stat())
}
