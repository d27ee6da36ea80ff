// Special stacks, messages and items' names come through every command unchanged.
import json
import server/scenarios { read_file, run_command, write_file }
import ../stacks
import ./helpers {
  expect_refused, from_campaign, gift_header, grant_command, lot, newcomer, paid_player,
  recall_command, saved, shortfall_header, terms, with_tool, write_list,
}

// This leaves out the spaces that the game's fields get when a saved file is indented.
fn inventory_text(name: Str) -> Text { json.encode(saved(name).inventory).replace(": ", ":") }

test "a grant and its recall leave a player's rare items alone" with scenarios {
  stacks_before = `[{"item":"potion","count":5},{"item":"potion","count":12,"quality":"rare"}]`
  with_tool(() => {
    write_list(["ann,120"])
    write_file("players/ann.json", `{"slots": 2, "inventory": ` + stacks_before + "}")
    granted = run_command(grant_command)
    stacks_between = inventory_text("ann")
    recalled = run_command(recall_command)
    expect inventory_text("ann") == stacks_before and saved("ann").mailbox.is_empty()
    expect stacks_between == stacks_before.replace(`"count":5`, `"count":20`)
    expect granted.exit_code == 0 and granted.stdout == "{gift_header}ann,potion,20,5\n"
    expect recalled.exit_code == 0 and recalled.stdout == shortfall_header
  })
}

test "a recall takes the gift, and not a special item that was earned later" with scenarios {
  enchanted = `{"item":"sword","count":1,"enchant":"fire"}`
  with_tool(() => {
    write_file(
      "jan-7.json",
      `{"id": "jan-7", "rewards": {"sword": {"per_hour": 1, "max": 1, "stack_limit": 1}}}`,
    )
    write_file("players/ann.json", `{"slots": 2, "inventory": []}`)
    expect run_command(grant_command).exit_code == 0
    var playing = saved("ann")
    playing.inventory.push(json.decode<stacks.Lot>(enchanted))
    write_file("players/ann.json", playing.file_text())
    expect run_command(recall_command).stdout == shortfall_header
    expect inventory_text("ann") == "[{enchanted}]"
  })
}

test "a field of any value makes a stack special, and it still takes a slot" with scenarios {
  value = each("false", "null", "0", `""`, "[]", `{}`)
  special = `{"item":"potion","count":3,"bound":` + value + "}"
  with_tool(() => {
    write_list(["bo,180"])
    write_file("players/bo.json", `{"slots": 2, "inventory": [` + special + "]}")
    run = run_command(grant_command)
    expect run.exit_code == 0 and run.stdout == "{gift_header}bo,potion,30,10\n"
    expect inventory_text("bo") == "[{special}," + `{"item":"potion","count":20}]`
  })
}

test "a receipt that's already saved stops a second gift, and is recalled" with scenarios {
  sword = lot(1, `"enchant": "fire"`, item: "sword")
  rare = lot(4, `"quality": "rare"`)
  (stack, letter) = (lot(20, from_campaign), lot(10, `"campaign": "jan-7", "read": true`))
  (name, contents, shortfalls, stacks_after) = each(
    // The gift has become special.
    (
      "cy",
      paid_player(given: 1, item: "sword", slots: 5, stacks: [sword]),
      "cy,sword,1,0,1\n",
      `[{"item":"sword","count":1,"enchant":"fire"}]`,
    ),
    // The receipt counted a special stack, so the recall errs in the player's favor.
    (
      "di",
      paid_player(given: 10, own_before: 5, slots: 5, stacks: [lot(11), rare]),
      "di,potion,10,6,4\n",
      `[{"item":"potion","count":5},{"item":"potion","count":4,"quality":"rare"}]`,
    ),
    // `campaign` doesn't make a stack special, and nothing makes a letter so.
    (
      "ed",
      paid_player(given: 30, mailed: 30, slots: 1, stacks: [stack], mailbox: [letter]),
      "",
      "[]",
    ),
  )
  with_tool(() => {
    write_list(["{name},60"])
    write_file("players/{name}.json", contents)
    expect run_command(grant_command).stderr.contains(" 0 granted")
    expect read_file("players/{name}.json") == contents

    run = run_command(recall_command)
    expect run.exit_code == 0 and run.stdout == shortfall_header + shortfalls
    expect inventory_text(name) == stacks_after and saved(name).mailbox.is_empty()
  })
}

test "messages and null lists stop neither a gift nor its recall" with scenarios {
  with_tool(() => {
    write_list(["ann,180", "bo,60"])
    write_file(
      "players/ann.json",
      `{"slots": 1, "inventory": [{"item": "potion", "count": 15}], "mailbox": [{"from": "bo", "text": "Raid at nine?"}, {"item": null, "count": 0, "text": "Welcome"}]}`,
    )
    write_file("players/bo.json", `{"slots": 0, "inventory": [], "mailbox": null, "spent": null}`)
    granted = run_command(grant_command)
    expect granted.exit_code == 0
    expect granted.stdout == "{gift_header}ann,potion,30,25\nbo,potion,10,10\n"

    recalled = run_command(recall_command)
    expect recalled.exit_code == 0 and recalled.stdout == shortfall_header
  })
}

test "a message with a count and a campaign isn't taken for the gift" with scenarios {
  message = Text(`{"campaign": "jan-7", "count": 10, "text": "Sorry for the outage"}`)
  di = paid_player(given: 10, mailed: 10, stacks: [lot(4)], mailbox: [message], spent: 6)
  with_tool(() => {
    write_file("players/di.json", di)
    run = run_command(recall_command)
    expect run.exit_code == 0 and run.stdout == "{shortfall_header}di,potion,10,4,6\n"
  })
}

test "a letter with an item and no count is damage, and an empty one isn't" with scenarios {
  with_tool(() => {
    write_list(["cyril,60", "ed,60"])
    write_file(
      "players/cyril.json",
      `{"slots": 2, "inventory": [], "mailbox": [{"item": "potion", "text": "For you"}]}`,
    )
    write_file("players/ed.json", `{"slots": 2, "inventory": [], "mailbox": [{}]}`)
    run = run_command(grant_command)
    expect run.exit_code == 1 and run.stdout == "{gift_header}ed,potion,10,0\n"
    expect run.stderr.contains(
      `compensate: cyril: "mailbox[0]": must be a message, or have a valid item and count`
    )
  })
}

test "a save keeps an item's name that's cut short inside an emoji" with scenarios {
  with_tool(() => {
    write_file(
      "players/ann.json",
      `{"slots": 2, "inventory": [{"item": "Sword \ud83d", "count": 1, "bound": true}], "mailbox": [{"item": "Shield \ud83d", "count": 1}], "spent": {"Bow \ud83d": 1}}`,
    )
    for command in [grant_command, recall_command] {
      expect run_command(command).exit_code == 0
      contents = read_file("players/ann.json") else panic("Ann has a file")
      for item in ["Sword", "Shield", "Bow"] { expect contents.contains(`"` + item + ` \ud83d"`) }
    }
  })
}

test "a gift has just the name that its campaign gives, or else the campaign is refused"
    with scenarios {
  (item, listed_as) = each(
    (`\ud83d\ude00`, some("😀")),
    (`a\ufffd`, some("a\u{fffd}")),
    (`a\u0000d83d`, some("a\u{0}d83d")),
    (`a\\ud83d`, some(`a\ud83d`)),
    (`a\ud83d`, none),
    (`\ude00a`, none),
  )
  with_tool(() => {
    write_file("jan-7.json", terms.replace("potion", item))
    write_file("players/ann.json", newcomer.replace("potion", item))
    write_list(["ann,60"])
    shown = listed_as else return expect_refused(grant_command, "half a surrogate pair")
    run = run_command(grant_command)
    expect run.exit_code == 0 and run.stdout.replace(`"`, "") == "{gift_header}ann,{shown},10,0\n"
    contents = json.parse(read_file("players/ann.json") else panic("Ann has a file"))
    expect json.normalize(contents.at("inventory").json())
      == json.normalize("[\{\"item\": \"{item}\", \"count\": 20}]")
  })
}
