test "columns are found by name, and others are ignored" {
  roster = parse("\u{feff}realm,lost_minutes,player\r\neu,90,ann\r\nus,0,\"bo, jr\"\r\n")
  expect roster.keys() == ["ann", "bo, jr"]
  expect roster.values() == [90, 0]
}

test "a mistaken row refuses the whole list" {
  row = each("ann,5", "bo,-1", "bo,1.5", "bo,", "bo", ",5")
  expect parse("player,lost_minutes\nann,90\n{row}\n") fails _
}

test "a list without its header is refused" {
  expect parse(each("", "ann,90\n", "ann,90\nbo,5\n")) fails _
}
