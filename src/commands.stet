// Runs a campaign over a folder of players.
import io
import system
import ./campaign { Campaign, Gift }
import ./campaign_files
import ./grant
import ./player_files { Outcome }
import ./progress
import ./report { Report }
import ./roster { Roster }
import ./rounds

pub fn say(message: Str) { Log.line("compensate: {system.unquoted_line(message)}") }

pub fn grant_all(players: io.Folder, terms: Campaign, lost: Roster, wait: Duration) -> Report {
  _lock = campaign_files.lock(players, terms.id, 0s)
  gifts = eligible_gifts(terms, lost)
  say("{gifts.size} of {lost.size.with_noun("listed player", "listed players")} eligible")

  names = gifts.keys()
  var report = Report {}, so_far = progress.load(players, terms.id, names)
  busy = rounds.visit_all(so_far.unpaid_first(names), wait, name => {
    is_finished = grant_one(players, name, terms.id, gifts[name], edit report)
    if report.receipts.has(name) { so_far.add(players, name) }
    is_finished
  })

  so_far.save(players)

  // A run that was killed just after a rename has left a receipt that isn't durable yet.
  players.sync()
  Report { ..report, busy }
}

fn eligible_gifts(terms: Campaign, lost: Roster) -> Map<Text, Gift> {
  var gifts = Map<Text, Gift>()
  for name, minutes in lost {
    if terms.gift_for(minutes) is some(gift) { gifts[name] = gift }
  }

  gifts
}

// Returns false if the player is busy.
fn grant_one(players: io.Folder, name: Str, id: Str, gift: Gift, edit report: Report) -> Bool {
  outcome = player_files.update(
    players,
    name,
    (edit found) => grant.grant(edit found, id, gift),
  ) catch e {
    add_failure(edit report, name, "{e}")
    return true
  }

  (:changed(found) | :unchanged(found)) = outcome else return false
  if outcome is :changed(_) { report.changed += 1 }
  if grant.is_receipt_for(found.receipts[id], gift) {
    report.receipts[name] = found.receipts[id]
  } else {
    add_failure(edit report, name, "has had a different gift from this campaign")
  }

  true
}

fn add_failure(edit report: Report, name: Str, reason: Str) {
  say("{name}: {reason}")
  report.failed += 1
}
