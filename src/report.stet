// What a run did, and how that's shown.
import csv
import system
import ./player { Entry, Receipt }
import ./surrogates

pub fn say(message: Str) { Log.line("compensate: {system.unquoted_line(message)}") }

// `receipts` has those of earlier runs too, so a resumed run's table is the whole campaign's.
pub data Report {
  receipts: Map<Text, Receipt> = Map(),
  changed: Int = 0,
  failed: Int = 0,
  busy: List<Text> = [],
}

pub fn Report.came_to_nothing(self) -> Bool { @changed == 0 and @busy.is_empty() }

data Line { player: Text, item: Text, entry: Entry }

fn Report.lines(self) -> List<Line> {
  var lines = List<Line>()
  for player in @receipts.keys().sorted() {
    for item, entry in @receipts[player].items {
      lines.push(Line { player, item: surrogates.shown(item), entry })
    }
  }

  lines
}

// Players choose their own names, so a spreadsheet mustn't take one for a formula.
fn new_table(header: [Text]) -> csv.Writer {
  var writer = csv.Writer.for_people(',', line_ending: :lf)
  writer.write_row(header)
  writer
}

pub fn Report.gift_table(self) -> Text {
  var writer = new_table(["player", "item", "given", "mailed"])
  for line in @lines() {
    writer.write_row([line.player, line.item, "{line.entry.given}", "{line.entry.mailed}"])
  }

  writer.take_text()
}

pub fn Report.due_table(self) -> Text {
  var writer = new_table(["player", "item", "due", "given", "mailed", "taken_back", "shortfall"])
  for Line { player, item, entry } in @lines() {
    counts = [entry.due(), entry.given, entry.mailed, entry.taken_back, entry.shortfall()]
    writer.write_row([player, item] + counts.map(count => "{count}"))
  }

  writer.take_text()
}

pub fn Report.shortfall_table(self) -> Text {
  var writer = new_table(["player", "item", "given", "taken_back", "shortfall"])
  for line in @lines() {
    (given, taken) = (line.entry.given, line.entry.taken_back)
    if taken < given {
      writer.write_row([line.player, line.item, "{given}", "{taken}", "{given - taken}"])
    }
  }

  writer.take_text()
}

pub fn Report.summary(self, verb: Str) -> Text {
  earlier = @receipts.size - @changed
  "{@changed} {verb}, {earlier} done earlier, {@busy.size} busy, {@failed} failed"
}
