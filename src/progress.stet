// The progress file lists who has been paid, so that a resumed run goes straight to the others.
// It only sets the order. It may be lost, damaged, or newer than a player's restored file, so
// nobody is ever skipped on its word, and no failure here stops a run.
import io
import ./campaign_files

const save_interval = 1s

// This is room for millions of names. A larger file is ignored, rather than fill the memory.
const max_bytes = 1 << 27

pub type Progress { path: Text, paid: Set<Text>, saved_at: MonotonicTime, can_save: Bool = true }
  claim @path.starts_with(".compensate/")

pub fn load(players: io.Folder, id: Str, names: [Text]) -> Progress {
  path = campaign_files.path(id, "progress")
  text = players.read_text(path, max_bytes) catch e {
    if e.reason is not :missing {
      Log.line("compensate: going on without the progress file: {e}")
    }

    ""
  }

  listed = Set.of(text.lines().map(line => Text(line)))
  Progress { path, paid: Set.of(names).intersection(listed), saved_at: Clock.monotonic() }
}

pub fn Progress.unpaid_first(self, names: [Text]) -> List<Text> {
  // Whatever the file held, everyone gets one turn.
  claim is_permutation(result, names)

  names.sorted_by(name => @paid.has(name))
}

pub fn Progress.add(edit self, players: io.Folder, name: Str) {
  @paid.add(name)
  if Clock.monotonic() - @saved_at >= save_interval { @save(players) }
}

pub fn Progress.save(edit self, players: io.Folder) {
  if not @can_save { return }
  players.save(@path, @paid.map(name => "{name}\n").join(""), durable: false) catch e {
    Log.line("compensate: going on without saving progress: {e}")
    @can_save = false
  }

  @saved_at = Clock.monotonic()
}
