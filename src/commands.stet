// Grants, amends or recalls a campaign, over a folder of players.
import error
import io
import system { Disk }
import ./amend
import ./campaign { Campaign, Gift, Minutes }
import ./campaign_files
import ./grant
import ./matching { Matched }
import ./payouts { Payout, Plan }
import ./player_files { Outcome }
import ./progress
import ./recall
import ./report { Report, say }
import ./rounds

// A grant or an amend notices a recall before its next player, so this is ample time for it to
// stop.
const grant_stop_time = 10s

pub fn grant_all(players: io.Folder, terms: Campaign, rows: Matched, wait: Duration) -> Report {
  // Every eligible player is paid, or else reported as busy or as failed.
  claim if succeeds {
    every name, minutes in rows.lost {
      if terms.gift_for(minutes) is some(gift) {
        is_paid(:grant, name, terms.id, gift) or is_reported(name, result)
      }
    }
  }

  claim if succeeds { result.failed == add_failure.calls.size }
  claim if succeeds { is_synced(players) }
  claim before player_files.update(_, _, name, _) { not rows.ambiguous.has(name) }

  // Only an eligible player who has no receipt is saved, and just their own gift is added.
  claim before player_files.LockedFile.save(locked, _, _, saved) {
    last player_files.LockedFile.load returned found
      and not found.receipts.has(terms.id)
      and rows.lost.get(locked.name) is some(minutes)
      and terms.gift_for(minutes) is some(gift)
      and identical(grant.granted(found, terms.id, gift), saved)
  }

  // No player has a turn until the campaign is locked, and isn't marked as recalled.
  claim before player_files.update(_, _, _, _) {
    campaign_files.lock(id: terms.id) returned _
      and last campaign_files.fail_if_recalled(id: terms.id) returned _
  }

  // Nor until every eligible player has been looked at, and none found with a recalled receipt.
  claim before player_files.update(_, _, _, _) {
    every name, minutes in rows.lost {
      if terms.gift_for(minutes) is not none { shows_no_recall(name, terms.id) }
    }
  }

  lock = campaign_files.lock(players, terms.id, 0s)
  var report = Report {}
  {
    campaign_files.fail_if_recalled(players, terms.id)
    plan = payouts.plan(:grant, terms, rows)
    fail_if_any_receipt_recalled(players, terms.id, plan.dues.keys())
    pay_each(edit report, players, plan, wait)
  } catch e {
    if report.changed == 0 { lock.remove_if_new(players) }
    fail e
  }

  // A grant that came to nothing may have had the wrong folder or id, so it leaves no sign.
  if report.changed == 0 and report.busy.is_empty() { lock.remove_if_new(players) }

  // A run that was killed just after a rename has left a receipt that isn't durable yet.
  players.sync()
  report
}

// The player's file was looked at, and either couldn't be read or had no recalled receipt.
spec fn shows_no_recall(name: Str, id: Str) -> Bool {
  player_files.load(name: name) failed _ or any player_files.load(_, loaded) returned found {
    loaded == name and found?.receipts.get(id)?.recalled != true
  }
}

// The mark of a recall may have been deleted, and the recall may have reached only some players.
fn fail_if_any_receipt_recalled(players: io.Folder, id: Str, names: [Text]) {
  claim if succeeds {
    every name in names { shows_no_recall(name, id) }
  }

  for name in names {
    // A file that can't be read is reported when its turn comes.
    found = player_files.load(players, name) catch _ { continue }
    if found?.receipts.get(id)?.recalled == true { fail campaign_files.recalled_error(id) }
  }
}

// It adds to `report` as it goes, since the run may yet fail.
fn pay_each(edit report: Report, players: io.Folder, plan: Plan, wait: Duration) {
  claim if succeeds { report.failed == old report.failed + add_failure.calls.size }

  // The next claim rests on this: a visit finishes only with the dues or a reported failure.
  claim if succeeds {
    every name, gift in plan.dues {
      not rounds.visit_one(name) returned true
        or add_failure(name: name) called
        or is_paid(plan.payout, name, plan.id, gift)
    }
  }

  claim if succeeds {
    every name, gift in plan.dues {
      is_paid(plan.payout, name, plan.id, gift) or is_reported(name, report)
    }
  }

  var so_far = progress.load(players, plan.id)
  busy = rounds.visit_all(so_far.unpaid_first(plan.dues.keys()), wait, name => {
    is_finished = pay_one(edit report, players, plan, name, plan.dues[name])
    if report.receipts.has(name) { so_far.add(players, name) }
    is_finished
  }) catch e {
    so_far.save(players)  // The recall that has stopped this run is about to read it.
    fail e
  }

  so_far.save(players)
  report.busy = busy
}

// Returns false if the player is busy.
fn pay_one(edit report: Report, players: io.Folder, plan: Plan, name: Str, gift: Gift) -> Bool {
  claim report.failed == old report.failed + add_failure.calls.size
  claim if succeeds and result {
    add_failure(name: name) called or is_paid(plan.payout, name, plan.id, gift)
  }

  claim before player_files.LockedFile.save(locked, _, _, saved) {
    last player_files.LockedFile.load returned found and locked.name == name and match plan.payout {
      :grant =>
        not found.receipts.has(plan.id) and identical(grant.granted(found, plan.id, gift), saved)
      :amend => identical(amend.amended(found, plan.id, gift), saved)
    }
  }

  campaign_files.fail_if_recalled(players, plan.id)
  record_payout(edit report, plan, name, gift, () => {
    player_files.update(players, plan.id, name, (edit found) => plan.apply(edit found, gift))
  })
}

// A grant owes nothing to a player who isn't eligible, and an amend owes them an empty gift.
pub spec fn has_dues(payout: Payout, terms: Campaign, name: Str, lost: Minutes) -> Bool {
  match payout {
    :grant => if terms.gift_for(lost) is some(gift) { is_paid(:grant, name, terms.id, gift) }
    :amend => is_paid(:amend, name, terms.id, terms.due_for(lost))
  }
}

// The player's file was read or saved with a receipt for just these dues, which isn't recalled.
// After an amend, one who's due nothing may have no receipt.
spec fn is_paid(payout: Payout, name: Str, id: Str, gift: Gift) -> Bool {
  any player_files.update(_, _, updated, _) returned outcome {
    updated == name
      and outcome is (:changed(found) | :unchanged(found))
      and if found.receipts.get(id) is some(receipt) {
        not receipt.recalled and grant.lists_gift(receipt, gift)
      } else {
        payout is :amend and gift.is_empty()
      }
  }
}

pub spec fn is_reported(name: Str, report: Report) -> Bool {
  report.busy.has(name) or add_failure(name: name) called
}

// The folder was synced after the last player's turn.
spec fn is_synced(players: io.Folder) -> Bool {
  after player_files.update(_, _, _, _) returned _ {
    any io.Folder.sync(folder, path) returned _ { identical(folder, players) and path == "" }
  }
}

pub fn amend_all(players: io.Folder, terms: Campaign, rows: Matched, wait: Duration) -> Report {
  // Every listed player has their dues, or else is reported as busy or as failed.
  claim if succeeds {
    every name, minutes in rows.lost {
      is_paid(:amend, name, terms.id, terms.due_for(minutes)) or is_reported(name, result)
    }
  }

  claim if succeeds { result.failed == add_failure.calls.size }
  claim if succeeds { is_synced(players) }
  claim before player_files.update(_, _, name, _) { not rows.ambiguous.has(name) }

  // Only a listed player is saved, with just their own amend applied.
  claim before player_files.LockedFile.save(locked, _, _, saved) {
    last player_files.LockedFile.load returned found
      and rows.lost.get(locked.name) is some(minutes)
      and identical(amend.amended(found, terms.id, terms.due_for(minutes)), saved)
  }

  // A refused id leaves no lock file, which the next run would take for a sign of the campaign.
  claim before campaign_files.lock(_, _, _) { fail_unless_receipts_live(id: terms.id) returned _ }

  // No player has a turn until the campaign is locked, and neither its mark nor any listed player's
  // receipt shows a recall.
  claim before player_files.update(_, _, _, _) {
    (campaign_files.lock_if_begun(id: terms.id) returned some(_)
        or campaign_files.lock(id: terms.id) returned _)
      and last campaign_files.fail_if_recalled(id: terms.id) returned _
  }

  claim before player_files.update(_, _, _, _) {
    every name, _ in rows.lost { shows_no_recall(name, terms.id) }
  }

  campaign_files.fail_if_recalled(players, terms.id)

  // The lock file is a sign only once it's held, since a running grant may yet remove it.
  _lock = if campaign_files.lock_if_begun(players, terms.id, 0s) is some(held) {
    held
  } else {
    fail_unless_receipts_live(players, terms.id)
    campaign_files.lock(players, terms.id, 0s)
  }

  campaign_files.fail_if_recalled(players, terms.id)
  plan = payouts.plan(:amend, terms, rows)
  fail_if_any_receipt_recalled(players, terms.id, plan.dues.keys())
  var report = Report {}
  pay_each(edit report, players, plan, wait)
  players.sync()
  report
}

pub fn preview_payout(
  payout: Payout,
  players: io.Folder,
  terms: Campaign,
  rows: Matched,
  wait: Duration,
) -> Report {
  claim never uses files except [files.read, io.File.lock, Disk.lock]

  campaign_files.fail_if_recalled(players, terms.id)
  if payout is :amend and not campaign_files.has_begun(players, terms.id) {
    fail_unless_receipts_live(players, terms.id)
  }

  plan = payouts.plan(payout, terms, rows)
  var report = Report {}
  busy = rounds.visit_all(plan.dues.keys(), wait, name => {
    gift = plan.dues[name]
    record_payout(edit report, plan, name, gift, () => {
      player_files.preview(players, name, (edit found) => plan.apply(edit found, gift))
    })
  })

  Report { ..report, busy }
}

pub fn recall_all(players: io.Folder, id: Str, wait: Duration) -> Report {
  // Every player in the folder is left without the gift, or else reported as busy or as failed.
  claim if succeeds {
    last player_files.names returned names
      and every name in names { is_recalled(name, id) or is_reported(name, result) }
  }

  claim if succeeds { result.failed == add_failure.calls.size }
  claim if succeeds { is_synced(players) }

  // A player is saved with just this campaign's recall applied.
  claim before player_files.LockedFile.save(_, _, _, saved) {
    last player_files.LockedFile.load returned found
      and identical(recall.recalled(found, id), saved)
  }

  // A grant is stopped first, so that it can't pay someone whom the recall has passed.
  claim before player_files.update(_, _, _, _) {
    campaign_files.mark_recalled(id: id) returned _ and campaign_files.lock(id: id) returned _
  }

  fail_if_unknown(players, id)
  campaign_files.mark_recalled(players, id)
  _lock = campaign_files.lock(players, id, grant_stop_time)

  // The lost-time list may have changed since the grant, so this goes by the receipts.
  names = player_files.names(players)
  report = recall_each(players, id, names, wait)
  say_who_is_away(players, id, names)
  players.sync()
  report
}

fn recall_each(players: io.Folder, id: Str, names: [Text], wait: Duration) -> Report {
  claim result.failed == add_failure.calls.size

  // The next claim rests on this: a visit finishes only with the recall or a reported failure.
  claim every name in names {
    not rounds.visit_one(name) returned true
      or add_failure(name: name) called
      or is_recalled(name, id)
  }

  claim every name in names { is_recalled(name, id) or is_reported(name, result) }

  var report = Report {}
  busy = rounds.visit_all(names, wait, name => recall_one(edit report, players, name, id))
  Report { ..report, busy }
}

// Returns false if the player is busy.
fn recall_one(edit report: Report, players: io.Folder, name: Str, id: Str) -> Bool {
  claim report.failed == old report.failed + add_failure.calls.size
  claim if result { add_failure(name: name) called or is_recalled(name, id) }

  record(edit report, name, id, () => {
    player_files.update(players, id, name, (edit found) => recall.recall(edit found, id))
  })
}

// The player's file was read or saved with no receipt from the campaign, or with a recalled one.
pub spec fn is_recalled(name: Str, id: Str) -> Bool {
  any player_files.update(_, _, updated, _) returned outcome {
    updated == name
      and outcome is (:changed(found) | :unchanged(found))
      and found.receipts.get(id)?.recalled != false
  }
}

pub fn preview_recall(players: io.Folder, id: Str, wait: Duration) -> Report {
  claim never uses files except [files.read, io.File.lock, Disk.lock]

  fail_if_unknown(players, id)
  names = player_files.names(players)
  var report = Report {}
  busy = rounds.visit_all(names, wait, name => {
    record(edit report, name, id, () => {
      player_files.preview(players, name, (edit found) => recall.recall(edit found, id))
    })
  })

  say_who_is_away(players, id, names)
  Report { ..report, busy }
}

// An archived player can't be told from a deleted one, so this isn't a failure.
fn say_who_is_away(players: io.Folder, id: Str, found: [Text]) {
  for name in progress.load(players, id).paid_except(found) {
    say("{name}: was paid, but has no file")
  }
}

// A mistyped id mustn't look like a recall that succeeded.
fn fail_if_unknown(players: io.Folder, id: Str) {
  if campaign_files.has_begun(players, id) { return }
  fail_if_no_receipt(players, id, player_files.names(players))
}

// Nor may it pay everyone again, and a recalled receipt mustn't pass for a sign of a live campaign.
fn fail_unless_receipts_live(players: io.Folder, id: Str) {
  names = player_files.names(players)
  fail_if_no_receipt(players, id, names)
  fail_if_any_receipt_recalled(players, id, names)
}

fn fail_if_no_receipt(players: io.Folder, id: Str, names: [Text]) {
  for name in names {
    loaded = player_files.load(players, name) catch e {
      say("{name}: {e}")
      continue
    }

    match loaded {
      some(found) => if found.receipts.has(id) { return }
      none => say("{name}: busy, and couldn't be read")
    }
  }

  say_who_is_away(players, id, names)
  fail error.other("found no sign of campaign {id} in this folder")
}

// Makes one attempt at a player, and adds how it went to the report. Returns false if they're busy.
fn record<E: Shown>(
  edit report: Report,
  name: Str,
  id: Str,
  attempt: fn() -> Outcome fails E,
) -> Bool {
  outcome = attempt() catch e {
    add_failure(edit report, name, "{e}")
    return true
  }

  (:changed(found) | :unchanged(found)) = outcome else return false
  if outcome is :changed(_) { report.changed += 1 }
  if found.receipts.get(id) is some(receipt) { report.receipts[name] = receipt }
  true
}

// Like `record`, but a row that fits several players fails with no attempt. It's also a failure if
// the player's receipt is for another gift than this one, as when an id is reused or the terms are
// edited.
fn record_payout<E: Shown>(
  edit report: Report,
  plan: Plan,
  name: Str,
  gift: Gift,
  attempt: fn() -> Outcome fails E,
) -> Bool {
  if plan.ambiguous.has(name) {
    add_failure(edit report, name, "fits more than one player, in different capitals")
    return true
  }

  is_finished = record(edit report, name, plan.id, attempt)
  receipt = report.receipts.get(name) else return is_finished

  // The mark of the recall has been deleted.
  if receipt.recalled { fail campaign_files.recalled_error(plan.id) }
  if not grant.is_receipt_for(receipt, gift) {
    _ = report.receipts.swap_remove(name)
    add_failure(edit report, name, "has had a different gift from this campaign")
  }

  is_finished
}

fn add_failure(edit report: Report, name: Str, reason: Str) {
  say("{name}: {reason}")
  report.failed += 1
}
