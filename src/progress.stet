// The progress file lists who has been paid, so that a resumed run goes straight to the others, and
// a recall can name those who have no file. It may be lost, damaged, or newer than a player's
// restored file, so nobody is ever skipped on its word, and no failure here stops a run.
import io
import ./campaign_files
import ./player_names { is_player_name }
import ./report { say }

const save_interval = 1s

// This is room for millions of names. A larger file is ignored, rather than fill the memory.
const max_bytes = 1 << 27

pub type Progress { path: Text, paid: Set<Text>, saved_at: MonotonicTime, can_save: Bool }
  claim @path.starts_with(".compensate/")

pub fn load(players: io.Folder, id: Str) -> Progress {
  path = campaign_files.path(id, "progress")
  var can_save = true
  text = players.read_text(path, max_bytes) catch e {
    if e.reason is not :missing {
      Log.line("compensate: going on without the progress file: {e}")
    }

    // A damaged file is replaced, but not one that may be readable next time.
    can_save = e.reason is :missing | :not_utf8 | :too_large | :link
    ""
  }

  names = text.lines().map(name_on).filter(name => is_player_name(name))
  Progress { path, paid: Set.of(names), saved_at: Clock.monotonic(), can_save }
}

// A name can have a line break in it, but no slash.
fn line_for(name: Str) -> Text { name.replace("\n", "/0a").replace("\r", "/0d") + "\n" }
fn name_on(line: Str) -> Text { line.replace("/0a", "\n").replace("/0d", "\r") }

// An archived player can't be told from a deleted one, so this isn't a failure.
pub fn say_who_is_away(players: io.Folder, id: Str, found: [Text]) {
  for name in load(players, id).paid_except(found) { say("{name}: was paid, but has no file") }
}

fn Progress.paid_except(self, names: [Text]) -> List<Text> {
  claim every name: Text {
    result.has(name) == (@paid.has(name) and not names.has(name))
  }

  claim result.is_sorted()

  @paid.difference(Set.of(names)).keys().sorted()
}

pub fn Progress.unpaid_first(self, names: [Text]) -> List<Text> {
  // Whatever the file held, everyone gets one turn.
  claim is_permutation(result, names)

  names.sorted_by(name => @paid.has(name))
}

pub fn Progress.add(edit self, players: io.Folder, name: Str) {
  @paid.add(name)
  if Clock.monotonic() - @saved_at >= save_interval { @save(players) }
}

pub fn Progress.save(edit self, players: io.Folder) {
  if not @can_save { return }
  players.save(@path, @paid.map(name => line_for(name)).join("")) catch e {
    Log.line("compensate: going on without saving progress: {e}")
    @can_save = false
  }

  @saved_at = Clock.monotonic()
}
