// Runs a campaign over a folder of players.
import io
import system
import ./campaign { Campaign, Gift }
import ./grant
import ./player_files { Outcome }
import ./report { Report }
import ./roster { Roster }
import ./rounds

pub fn say(message: Str) { Log.line("compensate: {system.unquoted_line(message)}") }

pub fn grant_all(players: io.Folder, terms: Campaign, lost: Roster, wait: Duration) -> Report {
  var gifts = Map<Text, Gift>()
  for name, minutes in lost {
    if terms.gift_for(minutes) is some(gift) { gifts[name] = gift }
  }

  say("{gifts.size} of {lost.size.with_noun("listed player", "listed players")} eligible")
  var report = Report {}
  busy = rounds.visit_all(gifts.keys(), wait, name => {
    gift = gifts[name]
    outcome = player_files.update(
      players,
      name,
      (edit found) => grant.grant(edit found, terms.id, gift),
    ) catch e {
      add_failure(edit report, name, "{e}")
      return true
    }

    match outcome {
      :busy => return false
      :changed(found) => {
        report.changed += 1
        report.receipts[name] = found.receipts[terms.id]
      }
      :unchanged(found) => {
        receipt = found.receipts[terms.id]
        if grant.is_receipt_for(receipt, gift) {
          report.receipts[name] = receipt
        } else {
          add_failure(
            edit report,
            name,
            "has had a different gift from this campaign, and gets no other",
          )
        }
      }
    }

    true
  })

  // A run that was killed just after a rename has left a receipt that isn't durable yet.
  players.sync()
  Report { ..report, busy }
}

fn add_failure(edit report: Report, name: Str, reason: Str) {
  say("{name}: {reason}")
  report.failed += 1
}
