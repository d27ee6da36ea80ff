// The crew's list of who lost how much playing time.
import csv
import error
import ./campaign { Minutes }

// This is whatever someone typed, so it may be a name that no player could have.
type ListedName = Text where not it.is_empty(), "can't be empty"

data Row { player: ListedName, lost_minutes: Minutes }

Row is csv.Csv

pub type Roster = Map<Text, Minutes>

// A player who's listed twice is refused, since the second row could be a correction, an addition
// or a repeat.
pub fn parse(text: Str) -> Roster {
  // It has each row's player, with that row's time, and nobody else.
  claim if succeeds {
    any csv.decode<Row>(source, _) returned rows {
      source == text
        and result.size == rows.size
        and every row in rows { result.get(row.player) == row.lost_minutes }
    }
  }

  var roster = Map<Text, Minutes>()
  listed = csv.decode<Row>(text, ',')
  for at, row in listed {
    invariant roster.size == at
    invariant every done in listed[..at] { roster.get(done.player) == done.lost_minutes }

    if roster.has(row.player) { fail error.other("{row.player} is listed twice") }
    roster[row.player] = row.lost_minutes
  }

  roster
}
