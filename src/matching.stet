// Works out which player each row of the list means, since its names are as the players typed them.
import error
import ./roster { Roster }

// A row that means one player has their file's name in `lost`, and any other keeps its listed name.
// Those in `ambiguous` fit more than one player.
pub data Matched { lost: Roster, ambiguous: Set<Text> }

// Two rows that mean one player are refused, as two with the same name are.
pub fn match_rows(listed: Roster, players: Set<Text>) -> Matched {
  namesakes = players.keys().group_by(name => name.lower_ascii())
  var lost: Roster = Map(), ambiguous = Set<Text>()
  for row, minutes in listed {
    var name = copy row
    if not players.has(row) and namesakes.get(row.lower_ascii()) is some(fits) {
      if fits.size == 1 { name = fits[0] } else { ambiguous.add(row) }
    }

    if lost.has(name) {
      fail error.other("{name} is listed twice, in different capitals")
    }

    lost[name] = minutes
  }

  Matched { lost, ambiguous }
}

pub fn Matched.fail_if_ambiguous(self, name: Str) {
  if @ambiguous.has(name) {
    fail error.other("fits more than one player, in different capitals")
  }
}
