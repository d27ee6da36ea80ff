// Says which file a player has, and which players have a file.
import error
import io
import tasks

// A player's file is NAME.json. A hidden one could be a save that isn't finished.
pub fn is_player_name(name: Str) -> Bool {
  claim result
    == (name.size > 0 and name[0] != '.' and every byte in name.bytes { byte is not '/' | 0 })

  not name.is_empty() and not name.starts_with(".") and not name.has('/') and not name.has(0)
}

// Every file that's opened for a name comes from here, since a row can hold any text.
pub fn file_name_of(name: Str) -> Text {
  claim fails == not is_player_name(name)
  claim if succeeds { result == "{name}.json" }

  if not is_player_name(name) { fail error.other("no player can have this name") }
  "{name}.json"
}

// A listing can miss a player whom the game is saving, if it moves the old file aside first. So the
// folder is listed several times, over a second.
const listing_count = 5
const listing_pause = 250ms

// Returns the name of every player who has a file.
pub fn all(players: io.Folder) -> List<Text> {
  claim if succeeds { list_once.calls.size == listing_count }
  claim before list_once(folder) { identical(folder, players) }
  claim if succeeds {
    every name: Text {
      result.has(name) == (any list_once(_) returned listed { listed.has(name) })
    }
  }

  var found = list_once(players)
  for _ in 1..listing_count {
    _ = tasks.sleep(listing_pause)
    found.append(list_once(players))
    found.sort()
    found.dedup()
  }

  found
}

// Returns enough of the players' names to match these rows. The folder is listed only if a row has
// no file, so that an exact list stays quick. It's then listed several times, since a player whose
// file is being saved mustn't be passed over for a namesake.
pub fn to_match(players: io.Folder, rows: [Text]) -> Set<Text> {
  // If a name can't be looked up, as when it's too long, the listings decide.
  var found = Set.of(rows.filter(row => players.exists(file_name_of(row)) catch _ { false }))
  if found.size < rows.size { found.extend(all(players)) }
  found
}

fn list_once(players: io.Folder) -> List<Text> {
  claim if succeeds {
    any io.Folder.list_names(folder, path) returned listed {
      identical(folder, players) and path == "" and every name: Text {
        result.has(name) == (listed.has("{name}.json") and is_player_name(name))
      }
    }
  }

  var found = List<Text>()
  file_names = players.list_names()
  for at, file_name in file_names {
    invariant every name: Text {
      found.has(name) == (file_names[..at].has("{name}.json") and is_player_name(name))
    }

    if file_name.strip_suffix(".json") is some(name) and is_player_name(name) { found.push(name) }
  }

  found
}
