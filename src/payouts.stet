// A payout is a grant or an amend. Each brings the listed players up to their dues, by the same
// steps. They differ in who gets a turn, and in what's done to a player at that turn.
import ./amend
import ./campaign { Campaign, Gift }
import ./grant
import ./matching { Matched }
import ./player { Player }
import ./report { say }
import ./roster { Roster }
import ./standing

pub table Payout | verb: Str | job: standing.Job {
  grant          | "granted" | :grant
  amend          | "amended" | :amend
}

// `dues` has each player who gets a turn, in order. A name in `ambiguous` fails at its turn.
pub data Plan { payout: Payout, id: Text, dues: Map<Text, Gift>, ambiguous: Set<Text> }

pub fn plan(payout: Payout, terms: Campaign, rows: Matched) -> Plan {
  // Only a listed player gets a turn.
  claim every name, _ in result.dues { rows.lost.has(name) }

  dues = match payout {
    :grant => eligible_gifts(terms, rows.lost)
    :amend => listed_dues(terms, rows.lost)
  }

  Plan { payout, id: terms.id, dues, ambiguous: rows.ambiguous }
}

fn eligible_gifts(terms: Campaign, lost: Roster) -> Map<Text, Gift> {
  claim every name, minutes in lost { identical(result.get(name), terms.gift_for(minutes)) }
  claim every name, _ in result { lost.has(name) }

  var gifts = Map<Text, Gift>()
  for name, minutes in lost {
    if terms.gift_for(minutes) is some(gift) { gifts[name] = gift }
  }

  say("{gifts.size} of {lost.size} listed players eligible")
  gifts
}

// Those who aren't eligible come last, with nothing due.
fn listed_dues(terms: Campaign, lost: Roster) -> Map<Text, Gift> {
  claim every name, minutes in lost { identical(result.get(name), terms.due_for(minutes)) }
  claim every name, _ in result { lost.has(name) }

  var dues = eligible_gifts(terms, lost)
  for name, minutes in lost {
    if not dues.has(name) { dues[name] = terms.due_for(minutes) }
  }

  dues
}

// Returns false if the player needs no change.
pub fn Plan.apply(self, edit player: Player, gift: Gift) -> Bool {
  match @payout {
    :grant => grant.grant(edit player, @id, gift)
    :amend => amend.amend(edit player, @id, gift)
  }
}
