fn names_for(rows: [Str], players: [Text]) -> List<Text> {
  match_rows(Map.of(rows, row => (Text(row), 60)), Set.of(players)).lost.keys()
}

test "a row takes its player's name, and keeps its place and its time" {
  matched =
    match_rows(Map.of_pairs([("ZED", 5), ("Nobody", 0), ("Ann", 9)]), Set.of(["ann", "Zed"]))
  expect matched.lost.keys() == ["Zed", "Nobody", "ann"] and matched.lost.values() == [5, 0, 9]
  expect matched.ambiguous.is_empty()
  expect matched.taken_to_mean.keys() == ["ZED", "Ann"]
  expect matched.taken_to_mean.values() == ["Zed", "ann"]
}

test "an exact name wins, and any other that fits both players is ambiguous" {
  matched = match_rows(Map.of_pairs([("cy", 1), ("CY", 2), ("Cy", 3)]), Set.of(["Cy", "cy"]))
  expect matched.lost.keys() == ["cy", "CY", "Cy"] and matched.lost.values() == [1, 2, 3]
  expect matched.ambiguous.keys() == ["CY"]
}

test "only the letters A to Z have capitals" {
  // The Kelvin sign is a capital k in Unicode. The last three are as far apart as A and a.
  (row, player) =
    each(("Éva", "éva"), ("\u{212a}im", "kim"), ("ann ", "ann"), ("@", "`"), ("[", `{`), ("^", "~"))
  expect names_for([row], [player]) == [row] and names_for([player], [row]) == [player]
  expect names_for(["RENé_2"], ["rené_2"]) == ["rené_2"]
}

test "two rows that mean one player are refused, but not two that mean nobody" {
  rows = each(["ann", "ANN"], ["ANN", "ann"], ["Ann", "ANN"])
  expect names_for(rows, ["ann"]) fails _
  expect names_for(rows, []) == [rows[0], rows[1]]
}

// A plain model of the rule. Spellings with the same `word` differ only in capitals.
table Spelling   | text: Str | word: Int {
  lower          | "az"      | 1
  title          | "Az"      | 1
  upper          | "AZ"      | 1
  mixed          | "aZ"      | 1
  longer         | "azz"     | 2
  accented       | "éz"      | 3
  accented_mixed | "éZ"      | 3
  accented_title | "Éz"      | 4
}

fn Spelling.fits(self, files: Set<Spelling>) -> List<Spelling> {
  if files.has(self) { [self] } else { files.keys().filter(file => file.word == @word) }
}

test "rows are matched as a plain model says" (rows: Set<Spelling>, files: Set<Spelling>) {
  listed: Roster = Map.of(rows.keys(), row => (Text(row.text), Int(row)))
  players = Set.of(files.map(file => Text(file.text)))
  names = rows.map(row => if row.fits(files) is [only] { Text(only.text) } else { Text(row.text) })
  if Set.of(names).size < names.size {
    expect match_rows(listed, players) fails _
    return
  }

  matched = match_rows(listed, players)
  expect matched.lost.keys() == names and matched.lost.values() == listed.values()
  expect matched.ambiguous.keys()
    == rows.keys().filter(row => row.fits(files).size > 1).map(row => Text(row.text))
}
