// The command line, the output and the exit codes.
import cli
import error
import io
import system { Disk }
import ./campaign
import ./campaign_files
import ./commands
import ./drafts
import ./letters { messages }
import ./locks
import ./matching { Matched }
import ./payouts { Payout }
import ./player { Player }
import ./player_files
import ./player_names
import ./progress
import ./report { Report, say }
import ./roster
import ./stacks { special_stacks }

// Only `player_files.update` changes a player. The others keep the tool's own files.
claim never uses files except [
  files.read,
  io.Folder.open_to_edit,
  io.Folder.sync,
  io.File.lock,
  Disk.lock,
  player_files.update,
  campaign_files.lock,
  campaign_files.lock_if_begun,
  campaign_files.Lock.remove_if_new,
  campaign_files.mark_recalled,
  progress.Progress.save,
]

// These are all the ways in which they change the disk.
claim never uses files except [
  files.read,
  io.Folder.open_to_edit,
  io.Folder.sync,
  io.Folder.make_folders,
  io.Folder.open_to_write,
  io.File.lock,
  Disk.lock,
  io.Folder.save,
  io.Folder.rename_new,
  io.Folder.remove,
  drafts.replace,
]

// Only the lock file and the draft of the command's own campaign are ever removed.
claim before io.Folder.remove(_, path, _) {
  (any read_campaign(_) returned terms { is_lock_or_draft(path, terms.id) })
    or any cli.read<Command> returned :recall(_, id, _) { is_lock_or_draft(path, id) }
}

spec fn is_lock_or_draft(path: Str, id: Str) -> Bool {
  path == ".compensate/{id}.lock" or path == ".compensate-{id}.draft"
}

// Nor is a recall's mark renamed away. This call only gives a new lock file its name.
claim before io.Folder.rename_new(_, from, to, _, _) {
  any id: Text {
    from == ".compensate/{id}.new" and to == ".compensate/{id}.lock"
  }
}

// Only the tool's own files are saved with no lock.
claim before io.Folder.save(_, path, _, _, _) { path.starts_with(".compensate/") }

claim before drafts.replace(_, _, original, _) {
  locks.try_lock(file_name: original.file_name) returned true
}

// Whatever a row says, the only files that are opened in the players' folder are the tool's own,
// and visible ones that are directly in it.
claim before io.Folder.read(_, path, _) { is_in_reach(path) }
claim before io.Folder.open(_, path) { is_in_reach(path) }
claim before io.Folder.open_to_write(_, path, _, _, _) { is_in_reach(path) }
claim before drafts.replace(_, _, original, _) { is_visible(original.file_name) }

spec fn is_visible(path: Str) -> Bool { not path.starts_with(".") and not path.has('/') }

spec fn is_in_reach(path: Str) -> Bool {
  is_visible(path) or (path.starts_with(".compensate") and not path.ends_with(".json"))
}

// Whatever the command, a save keeps every receipt, special stack and message, and the game's
// fields.
claim before player_files.save(_, _, _, saved) {
  last player_files.player_in returned found and does_no_harm(found, saved)
}

spec fn does_no_harm(before: Player, after: Player) -> Bool {
  identical(special_stacks(after.inventory), special_stacks(before.inventory))
    and identical(messages(after.mailbox), messages(before.mailbox))
    and identical((after.slots, after.spent, after.rest), (before.slots, before.spent, before.rest))
    and every id, receipt in before.receipts {
      after.receipts.get(id) is some(kept) and (kept.recalled or not receipt.recalled)
    }
}

// Gives each player their compensation for an outage, exactly once.
type Command =
  | grant(players: cli.File, campaign: cli.File, lost_time: cli.File, Options)  // give the gifts
  | amend(players: cli.File, campaign: cli.File, lost_time: cli.File, Options)  // correct them
  | recall(players: cli.File, id: campaign.CampaignId, Options)  // take back what remains of them

data Options {
  wait: Duration = 30s,  // how long to keep trying busy players
  dry_run: Bool,         // show what would happen, and change nothing
}

Command is cli.Cli

const some_failed: u8 = 1
const stopped: u8 = 2
const some_busy: u8 = 3

spec fn is_done(command: Command) -> Bool {
  match command {
    :grant(_, campaign_file, lost_time_file, options) =>
      options.dry_run or is_everyone_paid(:grant, campaign_file, lost_time_file)
    :amend(_, campaign_file, lost_time_file, options) =>
      options.dry_run or is_everyone_paid(:amend, campaign_file, lost_time_file)
    :recall(_, id, options) => options.dry_run or is_everyone_recalled(id)
  }
}

spec fn is_everyone_paid(
  payout: Payout,
  campaign_file: cli.File,
  lost_time_file: cli.File,
) -> Bool {
  last read_campaign(campaign_file) returned terms
    and last read_roster(lost_time_file) returned listed
    and last match_roster(listed: listed) returned rows
    and every name, minutes in rows.lost { commands.has_dues(payout, terms, name, minutes) }
}

spec fn is_everyone_recalled(id: Str) -> Bool {
  last player_names.all returned names and every name in names { commands.is_recalled(name, id) }
}

spec fn was_listed(original: drafts.Original) -> Bool {
  any read_roster(_) returned listed {
    any name: Text {
      player_files.is_file_of(name, original)
        and any row, _ in listed { matching.is_alike(row, name) }
    }
  }
}

fn run(command: Command) -> u8 {
  claim if succeeds and result == 0 { is_done(command) }

  // Whoever a grant or an amend saves was listed, in some capitals.
  claim before player_files.save(_, _, original, _) {
    command is :recall(_, _, _) or was_listed(original)
  }

  // A dry run opens the folder to edit, as a lock needs, but makes no call that changes the disk.
  claim if command is (:grant(_, _, _, options) | :amend(_, _, _, options) | :recall(_, _, options))
      and options.dry_run {
    io.Folder.save never called
      and io.Folder.make_folders never called
      and io.Folder.open_to_write never called
      and io.Folder.rename_new never called
      and io.Folder.remove never called
      and drafts.replace never called
  }

  match command {
    :grant(folder, campaign_file, lost_time_file, options) =>
      run_payout(:grant, folder, campaign_file, lost_time_file, options)
    :amend(folder, campaign_file, lost_time_file, options) =>
      run_payout(:amend, folder, campaign_file, lost_time_file, options)
    :recall(folder, id, options) => run_recall(folder, id, options)
  }
}

fn run_payout(
  payout: Payout,
  folder: cli.File,
  campaign_file: cli.File,
  lost_time_file: cli.File,
  options: Options,
) -> u8 {
  claim if succeeds and result == 0 {
    options.dry_run or is_everyone_paid(payout, campaign_file, lost_time_file)
  }

  claim before player_files.save(_, _, original, _) { was_listed(original) }

  (terms, listed) = (read_campaign(campaign_file), read_roster(lost_time_file))
  players = io.Folder.open_to_edit(folder.path())
  rows = match_roster(players, listed, lost_time_file)
  prove every name, _ in rows.lost {
    any row, _ in listed { matching.is_alike(row, name) }
  }

  report = if options.dry_run {
    commands.preview_payout(payout, players, terms, rows, options.wait)
  } else {
    commands.pay_all(payout, players, terms, rows, options.wait)
  }

  prove options.dry_run or report.failed == commands.add_failure.calls.size
  prove options.dry_run or every name, minutes in rows.lost {
    commands.has_dues(payout, terms, name, minutes) or commands.is_reported(name, report)
  }

  prove if not options.dry_run and report.failed <= 0 { commands.add_failure never called }
  table_text = match payout {
    :grant => report.gift_table()
    :amend => report.due_table()
  }

  finish(report, options.worded(payout.verb), table_text)
}

fn run_recall(folder: cli.File, id: Str, options: Options) -> u8 {
  players = io.Folder.open_to_edit(folder.path())
  report = if options.dry_run {
    commands.preview_recall(players, id, options.wait)
  } else {
    commands.recall_all(players, id, options.wait)
  }

  finish(report, options.worded("recalled"), report.shortfall_table())
}

fn Options.worded(self, verb: Str) -> Text {
  if @dry_run { "would be {verb}" } else { verb }
}

fn read_campaign(file: cli.File) -> campaign.Campaign {
  contents = io.read(file.path())
  campaign.parse(contents) catch e {
    // The error's own text would hide the name of a misspelled field.
    if e.path.is_empty() { fail error.other("{file.text()}: {e.reason}") }
    fail error.other("{file.text()}: {e.path}: {e.reason}")
  }
}

fn read_roster(file: cli.File) -> roster.Roster {
  text = io.read_text(file.path())
  roster.parse(text) catch e {
    fail error.other("{file.text()}: {system.unquoted_line("{e}")}")
  }
}

fn match_roster(players: io.Folder, listed: roster.Roster, file: cli.File) -> Matched {
  claim if succeeds {
    any player_names.to_match(folder, wanted) returned found {
      identical(folder, players)
        and wanted == listed.keys()
        and any matching.match_rows(rows, known) returned matched {
          identical((rows, known, matched), (listed, found, result))
        }
    }
  }

  names = player_names.to_match(players, listed.keys())
  rows = matching.match_rows(listed, names) catch e {
    fail error.other("{file.text()}: {system.unquoted_line("{e}")}")
  }

  // The list can't settle whether a row meant a namesake, so the crew has to be told.
  for row, name in rows.taken_to_mean { say("{row}: taken to mean {name}") }
  rows
}

fn finish(report: Report, verb: Str, table_text: Str) -> u8 {
  claim (result == 0)
    == (report.failed <= 0 and report.busy.is_empty() and io.write_stdout returned _)
  claim (result == 3)
    == (report.failed <= 0 and not report.busy.is_empty() and io.write_stdout returned _)
  claim result is 0 | 1 | 3

  for name in report.busy { say("{name}: still busy, so run this again later") }
  say(report.summary(verb))
  io.write_stdout(table_text) catch e {
    say("the table wasn't printed, so run this again: {e}")
    return some_failed
  }

  if report.failed > 0 { some_failed } else if not report.busy.is_empty() { some_busy } else { 0 }
}

fn main() -> u8 {
  // Exit code 0 means that everyone is done, unless there was no command, as with --help.
  claim if result == 0 {
    cli.read<Command> failed _ or any cli.read<Command> returned command { is_done(command) }
  }

  command = cli.read<Command>("compensate") catch e { return cli.report(e) }
  run(command) catch e {
    say("{e}")
    stopped
  }
}
