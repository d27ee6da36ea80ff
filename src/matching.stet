// Works out which player each row of the list means, since its names are as the players typed them.
import error
import ./roster { Roster }

// A row that means one player has their file's name in `lost`, and any other keeps its listed name.
// They stay in the list's order.
pub data Matched {
  lost: Roster,
  ambiguous: Set<Text>,            // the rows that fit more than one player
  taken_to_mean: Map<Text, Text>,  // the player for each row that's matched in other capitals
}

pub spec fn is_alike(a: Str, b: Str) -> Bool { a.lower_ascii() == b.lower_ascii() }

pub proof fn only_capitals_differ(a: Str, b: Str) {
  claim is_alike(a, b)
    == (a.size == b.size and every at in 0..a.size {
      a[at] == b[at]
        or (a[at] is 'A'..='Z' and Int(b[at]) == Int(a[at]) + 32)
        or (b[at] is 'A'..='Z' and Int(a[at]) == Int(b[at]) + 32)
    })
}

spec fn is_only_fit(row: Str, name: Str, players: Set<Text>) -> Bool {
  players.has(name) and is_alike(row, name) and every other in players {
    if is_alike(row, other) { other == name }
  }
}

// The row goes by this name: that of the only player whom it fits, or else its own.
pub spec fn goes_by(row: Str, name: Str, players: Set<Text>) -> Bool {
  is_only_fit(row, name, players)
    or (name == row and every other in players { not is_only_fit(row, other, players) })
}

spec fn is_ambiguous(row: Str, players: Set<Text>) -> Bool {
  not players.has(row)
    and any name in players { is_alike(row, name) and not is_only_fit(row, name, players) }
}

// Two rows that mean one player are refused, as two with the same name are.
pub fn match_rows(listed: Roster, players: Set<Text>) -> Matched {
  // Each row is kept with its time, and nobody is added.
  claim if succeeds {
    result.lost.size == listed.size and every row, minutes in listed {
      any name, kept in result.lost { kept == minutes and goes_by(row, name, players) }
    }
  }

  claim if succeeds {
    every name: Text {
      result.ambiguous.has(name) == (listed.has(name) and is_ambiguous(name, players))
    }
  }

  // Nobody gets the time of a row that differs from their name in more than capitals, or that's
  // exactly someone else's name.
  claim if succeeds {
    every name, kept in result.lost {
      any row, minutes in listed {
        kept == minutes and is_alike(row, name) and (name == row or not players.has(row))
      }
    }
  }

  claim if fails {
    any a, _ in listed {
      any b, _ in listed {
        a != b and any name: Text { goes_by(a, name, players) and goes_by(b, name, players) }
      }
    }
  }

  // An exact list is taken as it is, in its order.
  claim if every row, _ in listed { players.has(row) } {
    succeeds and identical(result.lost, listed) and result.ambiguous.is_empty()
  }

  proof maps_go_by_entries()
  by_lower_case = index(players)
  var lost: Roster = Map(), ambiguous = Set<Text>(), taken_to_mean = Map<Text, Text>()
  for row, minutes in listed {
    invariant every done, time in listed {
      _rest.has(done) or any name, kept in lost { kept == time and goes_by(done, name, players) }
    }

    invariant every name, kept in lost {
      any done, time in listed {
        not _rest.has(done) and kept == time and goes_by(done, name, players)
      }
    }

    invariant every name: Text {
      ambiguous.has(name)
        == (listed.has(name) and not _rest.has(name) and is_ambiguous(name, players))
    }

    invariant if every each, _ in listed { players.has(each) } {
      lost.entry_list() == listed.entry_list()[..lost.size]
        and every name, _ in lost { not _rest.has(name) }
    }

    var name = copy row
    if not players.has(row) and by_lower_case.get(row.lower_ascii()) is some(fit) {
      match fit {
        :one(player) => name = player
        :several => ambiguous.add(row)
      }
    }

    prove goes_by(row, name, players)
    if lost.has(name) {
      fail error.other("{name} is listed twice, in different capitals")
    }

    if name != row { taken_to_mean[row] = name }
    lost[name] = minutes
  }

  Matched { lost, ambiguous, taken_to_mean }
}

type Fit = one(Text) | several

spec fn is_shared(key: Str, players: Set<Text>) -> Bool {
  any a in players {
    any b in players { a != b and a.lower_ascii() == key and b.lower_ascii() == key }
  }
}

// Says who has each name, in lower case.
fn index(players: Set<Text>) -> Map<Text, Fit> {
  claim every name in players { result.has(name.lower_ascii()) }
  claim every key, fit in result {
    match fit {
      :one(only) => players.has(only)
        and every name in players { (name.lower_ascii() == key) == (name == only) }
      :several => is_shared(key, players)
    }
  }

  var fits = Map<Text, Fit>()
  for name in players {
    invariant every done in players { _rest.has(done) or fits.has(done.lower_ascii()) }
    invariant every key, fit in fits {
      match fit {
        :one(only) => players.has(only)
          and not _rest.has(only)
          and only.lower_ascii() == key
          and every done in players { _rest.has(done) or done == only or done.lower_ascii() != key }
        :several => is_shared(key, players)
      }
    }

    key = name.lower_ascii()
    fits[key] = if fits.has(key) { :several } else { :one(name) }
  }

  fits
}
