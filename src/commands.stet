// Grants, amends or recalls a campaign, over a folder of players.
import io
import system { Disk }
import ./amend
import ./campaign { Campaign, Gift, Minutes }
import ./campaign_files
import ./grant
import ./matching { Matched }
import ./payouts { Payout, Plan }
import ./player_files { Outcome, is_file_of }
import ./player_names
import ./progress
import ./recall
import ./report { Report, say }
import ./rounds
import ./standing

// A grant or an amend notices a recall before its next player, so this is ample time for it to
// stop.
const grant_stop_time = 10s

pub fn pay_all(
  payout: Payout,
  players: io.Folder,
  terms: Campaign,
  rows: Matched,
  wait: Duration,
) -> Report {
  // Every listed player has their dues, or else is reported as busy or as failed.
  claim if succeeds {
    every name, minutes in rows.lost {
      has_dues(payout, terms, name, minutes) or is_reported(name, result)
    }
  }

  claim if succeeds { result.failed == add_failure.calls.size }
  claim if succeeds { is_synced(players) }
  claim before player_files.update(_, _, name, _) { not rows.ambiguous.has(name) }

  // Only a listed player is saved, with just their own gift or amend. For a grant, they have to be
  // eligible, and have no receipt.
  claim before player_files.save(_, _, original, saved) {
    last player_files.player_in returned found and any name, minutes in rows.lost {
      is_file_of(name, original) and match payout {
        :grant => not found.receipts.has(terms.id)
          and terms.gift_for(minutes) is some(gift)
          and identical(grant.granted(found, terms.id, gift), saved)
        :amend => identical(amend.amended(found, terms.id, terms.due_for(minutes)), saved)
      }
    }
  }

  // A refused amend leaves no lock file, which the next run would take for a sign of the campaign.
  claim before campaign_files.lock(_, _, _) {
    payout is :grant
      or (standing.has_any_receipt(id: terms.id) returned true
        and standing.fail_if_any_recalled(id: terms.id) returned _)
  }

  // No player has a turn until the campaign is locked, and isn't marked as recalled.
  claim before player_files.update(_, _, _, _) {
    (campaign_files.lock(id: terms.id) returned _
        or (payout is :amend and campaign_files.lock_if_begun(id: terms.id) returned some(_)))
      and last standing.fail_if_marked(id: terms.id) returned _
  }

  // Nor until all who get one have been looked at, and none found with a recalled receipt.
  claim before player_files.update(_, _, _, _) {
    every name, minutes in rows.lost {
      if payout is :amend or terms.gift_for(minutes) is not none {
        standing.shows_no_recall(name, terms.id)
      }
    }
  }

  lock = match payout {
    :grant => campaign_files.lock(players, terms.id, 0s)
    :amend => standing.check_and_lock(players, terms.id)
  }

  var report = Report {}
  failure = failure_of(() => {
    standing.fail_if_marked(players, terms.id)
    plan = payouts.plan(payout, terms, rows)
    standing.fail_if_any_recalled(players, terms.id, plan.dues.keys())
    pay_each(edit report, players, plan, wait)
  })

  // A grant that came to nothing may have had the wrong folder or id, so it leaves no sign.
  if payout is :grant and report.came_to_nothing() { lock.remove_if_new(players) }
  if failure is some(e) { fail e }

  // A run that was killed just after a rename has left a receipt that isn't durable yet.
  players.sync()
  report
}

fn failure_of<E>(work: fn() fails E) -> E? {
  work() catch e { return e }
  none
}

// It adds to `report` as it goes, since the run may yet fail.
fn pay_each(edit report: Report, players: io.Folder, plan: Plan, wait: Duration) {
  claim if succeeds { report.failed == old report.failed + add_failure.calls.size }

  // The next claim rests on this: a visit finishes only with the dues or a reported failure.
  claim if succeeds {
    every name, gift in plan.dues {
      not rounds.visit_one(name) returned true
        or add_failure(name: name) called
        or is_paid(plan.payout, name, plan.id, gift)
    }
  }

  claim if succeeds {
    every name, gift in plan.dues {
      is_paid(plan.payout, name, plan.id, gift) or is_reported(name, report)
    }
  }

  var so_far = progress.load(players, plan.id)
  busy = rounds.visit_all(so_far.unpaid_first(plan.dues.keys()), wait, name => {
    is_finished = pay_one(edit report, players, plan, name, plan.dues[name])
    if report.receipts.has(name) { so_far.add(players, name) }
    is_finished
  }) catch e {
    so_far.save(players)  // The recall that has stopped this run is about to read it.
    fail e
  }

  so_far.save(players)
  report.busy = busy
}

// Returns false if the player is busy.
fn pay_one(edit report: Report, players: io.Folder, plan: Plan, name: Str, gift: Gift) -> Bool {
  claim report.failed == old report.failed + add_failure.calls.size
  claim if succeeds and result {
    add_failure(name: name) called or is_paid(plan.payout, name, plan.id, gift)
  }

  claim before player_files.save(_, _, original, saved) {
    last player_files.player_in returned found
      and is_file_of(name, original)
      and match plan.payout {
        :grant =>
          not found.receipts.has(plan.id) and identical(grant.granted(found, plan.id, gift), saved)
        :amend => identical(amend.amended(found, plan.id, gift), saved)
      }
  }

  standing.fail_if_marked(players, plan.id)
  record_payout(edit report, plan, name, gift, () => {
    player_files.update(players, plan.id, name, (edit found) => plan.apply(edit found, gift))
  })
}

// A grant owes nothing to a player who isn't eligible, and an amend owes them an empty gift.
pub spec fn has_dues(payout: Payout, terms: Campaign, name: Str, lost: Minutes) -> Bool {
  match payout {
    :grant => if terms.gift_for(lost) is some(gift) { is_paid(:grant, name, terms.id, gift) }
    :amend => is_paid(:amend, name, terms.id, terms.due_for(lost))
  }
}

// The player's file was read or saved with a receipt for just these dues, which isn't recalled.
// After an amend, one who's due nothing may have no receipt.
spec fn is_paid(payout: Payout, name: Str, id: Str, gift: Gift) -> Bool {
  any player_files.update(_, _, updated, _) returned outcome {
    updated == name
      and outcome is (:changed(found) | :unchanged(found))
      and if found.receipts.get(id) is some(receipt) {
        not receipt.recalled and grant.lists_gift(receipt, gift)
      } else {
        payout is :amend and gift.is_empty()
      }
  }
}

pub spec fn is_reported(name: Str, report: Report) -> Bool {
  report.busy.has(name) or add_failure(name: name) called
}

// The folder was synced after the last player's turn.
spec fn is_synced(players: io.Folder) -> Bool {
  after player_files.update(_, _, _, _) returned _ {
    any io.Folder.sync(folder, path) returned _ { identical(folder, players) and path == "" }
  }
}

pub fn preview_payout(
  payout: Payout,
  players: io.Folder,
  terms: Campaign,
  rows: Matched,
  wait: Duration,
) -> Report {
  claim never uses files except [files.read, io.File.lock, Disk.lock]

  standing.check(players, terms.id, payout.job)
  plan = payouts.plan(payout, terms, rows)
  var report = Report {}
  busy = rounds.visit_all(plan.dues.keys(), wait, name => {
    gift = plan.dues[name]
    record_payout(edit report, plan, name, gift, () => {
      player_files.preview(players, name, (edit found) => plan.apply(edit found, gift))
    })
  })

  Report { ..report, busy }
}

pub fn recall_all(players: io.Folder, id: Str, wait: Duration) -> Report {
  // Every player in the folder is left without the gift, or else reported as busy or as failed.
  claim if succeeds {
    last player_names.all returned names
      and every name in names { is_recalled(name, id) or is_reported(name, result) }
  }

  claim if succeeds { result.failed == add_failure.calls.size }
  claim if succeeds { is_synced(players) }

  // A player is saved with just this campaign's recall applied.
  claim before player_files.save(_, _, _, saved) {
    last player_files.player_in returned found and identical(recall.recalled(found, id), saved)
  }

  // A grant is stopped first, so that it can't pay someone whom the recall has passed.
  claim before player_files.update(_, _, _, _) {
    campaign_files.mark_recalled(id: id) returned _ and campaign_files.lock(id: id) returned _
  }

  standing.check(players, id, :recall)
  campaign_files.mark_recalled(players, id)
  _lock = campaign_files.lock(players, id, grant_stop_time)

  // The lost-time list may have changed since the grant, so this goes by the receipts.
  names = player_names.all(players)
  report = recall_each(players, id, names, wait)
  progress.say_who_is_away(players, id, names)
  players.sync()
  report
}

fn recall_each(players: io.Folder, id: Str, names: [Text], wait: Duration) -> Report {
  claim result.failed == add_failure.calls.size

  // The next claim rests on this: a visit finishes only with the recall or a reported failure.
  claim every name in names {
    not rounds.visit_one(name) returned true
      or add_failure(name: name) called
      or is_recalled(name, id)
  }

  claim every name in names { is_recalled(name, id) or is_reported(name, result) }

  var report = Report {}
  busy = rounds.visit_all(names, wait, name => recall_one(edit report, players, name, id))
  Report { ..report, busy }
}

// Returns false if the player is busy.
fn recall_one(edit report: Report, players: io.Folder, name: Str, id: Str) -> Bool {
  claim report.failed == old report.failed + add_failure.calls.size
  claim if result { add_failure(name: name) called or is_recalled(name, id) }

  record(edit report, name, id, () => {
    player_files.update(players, id, name, (edit found) => recall.recall(edit found, id))
  })
}

// The player's file was read or saved with no receipt from the campaign, or with a recalled one.
pub spec fn is_recalled(name: Str, id: Str) -> Bool {
  any player_files.update(_, _, updated, _) returned outcome {
    updated == name
      and outcome is (:changed(found) | :unchanged(found))
      and found.receipts.get(id)?.recalled != false
  }
}

pub fn preview_recall(players: io.Folder, id: Str, wait: Duration) -> Report {
  claim never uses files except [files.read, io.File.lock, Disk.lock]

  standing.check(players, id, :recall)
  names = player_names.all(players)
  var report = Report {}
  busy = rounds.visit_all(names, wait, name => {
    record(edit report, name, id, () => {
      player_files.preview(players, name, (edit found) => recall.recall(edit found, id))
    })
  })

  progress.say_who_is_away(players, id, names)
  Report { ..report, busy }
}

// Makes one attempt at a player, and adds how it went to the report. Returns false if they're busy.
fn record<E: Shown>(
  edit report: Report,
  name: Str,
  id: Str,
  attempt: fn() -> Outcome fails E,
) -> Bool {
  outcome = attempt() catch e {
    add_failure(edit report, name, "{e}")
    return true
  }

  (:changed(found) | :unchanged(found)) = outcome else return false
  if outcome is :changed(_) { report.changed += 1 }
  if found.receipts.get(id) is some(receipt) { report.receipts[name] = receipt }
  true
}

// Like `record`, but a row that fits several players fails with no attempt. It's also a failure if
// the player's receipt is for another gift than this one, as when an id is reused or the terms are
// edited.
fn record_payout<E: Shown>(
  edit report: Report,
  plan: Plan,
  name: Str,
  gift: Gift,
  attempt: fn() -> Outcome fails E,
) -> Bool {
  if plan.ambiguous.has(name) {
    add_failure(edit report, name, "fits more than one player, in different capitals")
    return true
  }

  is_finished = record(edit report, name, plan.id, attempt)
  receipt = report.receipts.get(name) else return is_finished
  standing.fail_if_recalled(receipt, plan.id)
  if not grant.is_receipt_for(receipt, gift) {
    _ = report.receipts.swap_remove(name)
    add_failure(edit report, name, "has had a different gift from this campaign")
  }

  is_finished
}

fn add_failure(edit report: Report, name: Str, reason: Str) {
  say("{name}: {reason}")
  report.failed += 1
}
