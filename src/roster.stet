// The crew's list of who lost how much playing time.
import csv
import error
import ./campaign { Minutes }

// A player's file is NAME.json. A hidden one could be a save that isn't finished.
pub fn is_player_name(name: Str) -> Bool {
  not name.is_empty() and not name.starts_with(".") and not name.has('/') and not name.has(0)
}

type PlayerName = Text where is_player_name(it), "must be a file's name, and not a hidden one"

data Row { player: PlayerName, lost_minutes: Minutes }

Row is csv.Csv

pub type Roster = Map<Text, Minutes>

// A player who's listed twice is refused, since the second row could be a correction, an addition
// or a repeat.
pub fn parse(text: Str) -> Roster {
  var roster = Map<Text, Minutes>()
  for row in csv.decode<Row>(text, ',') {
    if roster.has(row.player) { fail error.other("{row.player} is listed twice") }
    roster[row.player] = row.lost_minutes
  }

  roster
}
