# compensate

Adds outage compensation to a folder of player files, once for each player, while the game is
running. It can recall a mistaken campaign, and report what it couldn't take back. It's for Linux,
on a local disk. Run it as the game's user or as root, so that the files keep their owner.

## Try it

    stet build -o tmp/compensate
    cp -r demo tmp/ && cd tmp/demo
    ../compensate grant players jan-7.json lost.csv --dry-run
    ../compensate grant players jan-7.json lost.csv
    sed -i 's/"count": 7/"count": 4/' players/bo.json   # Bo drinks three potions.
    ../compensate recall players jan-7

Each prints CSV, with messages on standard error. The grant lists the gifts, and the recall lists
the shortfalls:

    player,item,given,mailed        player,item,given,taken_back,shortfall
    ann,potion,30,25                bo,potion,5,2,3
    ann,gem,3,3
    bo,potion,5,0
    bo,gem,1,0

**To resume, run the same command again.** That's always safe, and the table covers the earlier
runs too. Busy players are put off, and tried each second for `--wait` (30s by default) after the
rest are done. `--dry-run` changes nothing. A first run over 50,000 players took 30 seconds.

| Exit code | Meaning |
|-|-|
| 0 | Everyone is done, and it's on the disk |
| 1 | Some players failed and are named, or the table couldn't be printed. The others were handled |
| 2 | The run stopped: bad input, another run of this campaign, a recalled campaign or a disk error |
| 3 | Only busy players are left |

## The files

- **The campaign** ([sample](demo/jan-7.json)) has an `id` and `rewards`. A player is eligible if
  they lost any time, and at least `minimum_minutes`. They get each item's `per_hour` for that time,
  rounded up, and at most `max`. It fills their ordinary stacks up to `stack_limit`, then their free
  slots, and the rest goes in a letter.
- **The lost time** ([sample](demo/lost.csv)) is CSV with the columns `player` and `lost_minutes`.
- **A player** ([sample](demo/players/bo.json)) is `NAME.json`, with `slots` and an `inventory` of
  `{"item", "count"}`. It may have a `mailbox` of the same, where the tool's letters also have a
  `campaign`. The tool adds `receipts`, and keeps every field that it doesn't know.
- **`.compensate/`**, in the players' folder, has each campaign's lock, progress file and mark of a
  recall. Progress only makes a resumed run start with the unpaid. The receipts decide who is paid.

## Special stacks

An inventory stack is special if it has any field besides `item`, `count` and `campaign`, whatever
its value, as in `"quality": "rare"` or `"bound": false`. The other stacks are ordinary.

- A grant never adds to a special stack, and a recall never takes from one. It still takes a slot.
- Special stacks don't count toward what a player holds, so gift items that have become special are
  a shortfall. Ordinary ones that were earned since can hide that, and be taken in their place,
  unless the game added the change to `spent`.
- Letters count whatever other fields they have, and so does all that's in `spent`.
- A receipt from before this rule still stops a second gift, and can be recalled. If the player had
  special stacks at the time, that recall may err in their favor.

**The limit:** a game that puts a field on every stack, such as its position, has no stacks topped
up, and only letters recalled.

## What the game has to do

- Keep `receipts`, and each letter's `campaign`, when it saves.
- Lock a player's file from before it reads until it has written, and then check that the locked
  file still has that name. `open_locked` in [test/live_game.py](test/live_game.py) shows how.
- Add to `spent`, by item, whatever leaves the inventory and the mailbox. A recall counts all
  that's been spent since the gift against the gift. Without `spent`, it can only see a drop in what
  the player holds, and may take items that they earned after using the gift.

## What's proved

- A gift follows the campaign's terms, and losing more time never pays less.
- A player with a campaign's receipt is left unchanged. One without gains exactly the gift, between
  inventory and mailbox, and a receipt that says so.
- Every stack that a gift touches is within its limit, and no gift takes a slot that isn't there.
- A recall acts once, keeps the receipt, and removes exactly what remains: the campaign's unopened
  letters, and the rest of the gift less all that has gone since, by `spent` or by the drop in
  ordinary stacks and letters. That's never more than was given.
- Neither changes the count of any other item, another campaign's receipt, or the game's own fields.
- Neither changes, removes or adds a special stack.
- A grant that's recalled straight away leaves as many ordinary items of each kind in the inventory
  as before, and as many items in the mailbox.
- Whatever the progress file holds, the order of work has each player once.
- A player's file is saved only after its locks were taken, and a dry run only reads.

The first seven are about a player in memory. They share four small helpers with the code, which are
only tested: `Lot.matches`, `Lot.is_ordinary`, `Receipt.net_gift` and `Player.spent_of`.

## What's only tested

Reading and writing the files, holding the locks until the save, visiting every player, retries,
the reports and the exit codes. So "exactly once" from end to end rests on tests too: simulated
kills, power cuts, disk failures, overlapping runs and spoiled progress files, and real killed runs
over 3,000 players beside a game that's writing. That what "remains" really came from the gift is
tested against a model that tracks every item, in a game without special stacks. Which fields in a
file make a stack special is tested too. The ranges of numbers are checked as files are read.
