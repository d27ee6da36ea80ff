# compensate

Adds outage compensation to a folder of player files, once for each player, while the game is
running. It can amend or recall a mistaken campaign, and report what it couldn't take back. It's for
Linux, on a local disk. Run it as the game's user or as root, so that the files keep their owner.

## Try it

    stet build -o tmp/compensate
    cp -r demo tmp/ && cd tmp/demo
    ../compensate grant players jan-7.json lost.csv --dry-run
    ../compensate grant players jan-7.json lost.csv
    sed -i 's/"count": 7/"count": 4/' players/bo.json   # Bo drinks three potions.
    printf 'player,lost_minutes\nann,60\n' > ann.csv    # Ann lost only an hour.
    ../compensate amend players jan-7.json ann.csv
    ../compensate recall players jan-7

Each prints CSV, with messages on standard error. The grant lists the gifts, the recall lists the
shortfalls, and the amend lists where each item stands:

    player,item,given,mailed        player,item,given,taken_back,shortfall
    ann,potion,30,25                bo,potion,5,2,3
    ann,gem,3,3
    bo,potion,5,0
    bo,gem,1,0

    player,item,due,given,mailed,taken_back,shortfall
    ann,potion,10,30,25,20,0
    ann,gem,1,3,3,2,0

In every table, `given`, `mailed` and `taken_back` are totals over the campaign's life.

**To resume, run the same command again.** No player is paid twice, and the table covers the earlier
runs too. But [a row may then mean a namesake](#names-in-the-list), if players have come or gone.
Busy players are put off, and tried each second for `--wait` (30s by default) after the rest are
done. `--dry-run` changes nothing, and puts off only those whose files are half written. A first run
over 50,000 players took 30 seconds.

| Exit code | Meaning |
|-|-|
| 0 | Everyone is done, and it's on the disk |
| 1 | Some players failed and are named, or the table couldn't be printed. Others may be busy too |
| 2 | The run stopped: bad input, a folder error, or a campaign that's running, recalled or unknown |
| 3 | Only busy players are left |

## The files

- **The campaign** ([sample](demo/jan-7.json)) has an `id` and `rewards`. A player is eligible if
  they lost any time, and at least `minimum_minutes`. They get each item's `per_hour` for that time,
  rounded up, and at most `max`. It fills their ordinary stacks up to `stack_limit`, then their free
  slots, and the rest goes in a letter.
  **The limit:** a campaign is refused if an item's name has half a surrogate pair, as in
  `"Sword \ud83d"`. In a player's file, such a name is kept exactly.
- **The lost time** ([sample](demo/lost.csv)) is CSV with the columns `player` and `lost_minutes`.
- **A player** ([sample](demo/players/bo.json)) is `NAME.json`, with `slots` and an `inventory` of
  `{"item", "count"}`. It may have a `mailbox` of the same, where the tool's letters also have a
  `campaign`. A letter that's null, or whose `item` is missing or null, is a message: it holds
  nothing, whatever its other fields, and is kept as it is. The tool adds `receipts`, and `mailbox`
  and `spent` if they're missing or null. It keeps every field that it doesn't know.
  **The limit:** a save drops a null `campaign` from a stack or a letter with an item, and
  `"stet_version": 1` from those or a player. Any other `stet_version` there counts as damage.
- **`.compensate/`**, in the players' folder, has each campaign's lock, progress file and mark of a
  recall. Progress makes a resumed run start with the unpaid, and lets a recall name those who are
  away. The receipts decide who is paid. Keep the mark, since it's what protects those whom a
  mistaken campaign hadn't reached.
- **`.compensate-ID.draft`**, beside the players, is there during a save. If a kill leaves it, the
  campaign's next run removes it.

## Names in the list

A grant, an amend and their dry runs match a listed name whatever its capitals, so `Ann` or `ANN`
finds `ann.json`. Items and campaign ids have to match exactly.

- A name that has a file of exactly that name means that player, even if it's busy or damaged.
- Otherwise it means the player whose name differs only in the case of A to Z, so `É` isn't `é`.
  They go by their file's name in the tables, in their order, and in messages.
- Before it changes anyone, a run names each row that it matched that way, eligible or not, in the
  list's order: `compensate: Ann: taken to mean ann`. That changes neither the table nor the exit
  code.
- A row that fits more than one player, or none, fails by its listed name, and the others go on. A
  grant doesn't fail a row that isn't eligible.
- A name that no player could have fits nobody: one that begins with a dot, or has a slash or a NUL,
  as `.x` and `AC/DC` do. An empty name stops the run.
- Two rows that mean one player stop the run before anyone is paid, as any repeated name does.
- If any listed name has no file of exactly that name, the run first spends a second or more listing
  the folder.

**The limits:** each run matches the rows afresh, so repeating a list can pay a second player for
one row, with exit code 0. Look at a dry run's messages and table first.

- If `Ann.json` is away for over a second, as when it's archived, and `ann.json` is there, the row
  `Ann` pays or amends `ann`. The run says `taken to mean ann`.
- If the row `Ann` paid `ann`, and `Ann` then signs up, the next run pays the newcomer, and an amend
  corrects only the newcomer. The row is now exact, so there's no message.

## Amending a campaign

`amend` takes a grant's inputs, corrected, under the same id. It can be run any number of times, up
or down, and leaves alone the players who aren't listed. A listed player's *due* is what a grant
would give by these figures, or 0. What they've *had* is all that was given, less all that was taken
back, so it includes what they've used.

- An excess is taken back as a recall would take it, letters first. What no longer remains is a
  shortfall. That's never collected, but it counts as had if the due rises.
- Then whatever is lacking is topped up as a grant would give it, by the corrected stack limits.
- A player with no receipt gets an ordinary grant if they're eligible. One whose dues are as before
  isn't saved or waited for. One whose file is missing or damaged fails, even if nothing is due.
- When an item's due changes, its count starts afresh from what remains just after the amend. So
  earlier use never counts against a top-up. A recall takes back what remains, top-ups included.
- A grant never corrects a gift. It counts a player as done if its figures match their latest dues,
  and otherwise fails them.
- An amend refuses an id that it finds no sign of, as a recall does, and a recall stops an amend.

**The limits:** a build from before `amend` takes an amended player's file for a damaged one. And an
amend reads only the listed players' files, unless the campaign's lock file is gone. So it misses a
recall if the mark was deleted, the lock file is still there, and no listed player has a recalled
receipt.

## Signs of a campaign

An amend or a recall exits with 2 unless it finds a sign of its campaign, so that a wrong folder or
a mistyped id can't look like success. A sign is a player's receipt, or the campaign's lock file.

A grant that ends having paid nobody and left nobody busy neither adds a sign nor removes an earlier
one. While it's running it does count as one, so a recall stops it.

**The limit:** a grant that's killed, or that meets a power cut or a disk error, may still count as
a sign though it paid nobody. So does one that an earlier build ran. To undo that, delete
`.compensate/ID.lock`.

## Players who are away

A recall, and its dry run, names each player whom the progress file has as paid and whose file it
didn't find, as in `compensate: wendell: was paid, but has no file`. That changes neither the table,
the summary nor the exit code. Run the recall again if they come back.

**The limit:** a player whom the progress file lacks can't be named. It may have been lost or
damaged, and a grant or an amend that's killed leaves out those whom it paid in its last second.

## Special stacks

An inventory stack is special if it has any field besides `item`, `count` and `campaign`, whatever
its value, as in `"quality": "rare"` or `"bound": false`. The other stacks are ordinary.

- No command adds to a special stack, or takes from one. It still takes a slot.
- Special stacks don't count toward what a player holds, so gift items that have become special are
  a shortfall. Ordinary ones that were earned since can hide that, and be taken in their place,
  unless the game added the change to `spent`.
- Letters with an item count whatever other fields they have, and so does all that's in `spent`.
- A receipt from before this rule still stops a second gift, and can be recalled. If the player had
  special stacks at the time, that recall may err in their favor.

**The limit:** a game that puts a field on every stack, such as its position, has no stacks topped
up, and only letters recalled.

## What the game has to do

- Keep `receipts`, and each letter's `campaign`, when it saves.
- Lock a player's file, check that the locked file still has that name, and only then read it. Hold
  the lock until it has written. `open_locked` in [test/live_game.py](test/live_game.py) shows how.
  Any lock will do: flock or fcntl, read or write, on all of the file or on a part.
  **The limit:** an fcntl lock that begins at offset 3 × 2^61 or later isn't seen.
- Keep a player's file under its name, or put it back within a second. A recall takes nothing from
  a player whose file is away for longer, and their row may be matched to a namesake.
- Add to `spent`, by item, whatever leaves the inventory and the mailbox. A recall or an amend
  counts all that's been spent since the gift, or since its due last changed, against the gift.
  Without `spent`, it can only see a drop in what the player holds, and may take items that they
  earned after using the gift.
- Add to `spent` when an item becomes special, too. Otherwise a recall may take an ordinary one that
  was earned later in its place.

## Restoring, deleting or archiving players

**Have these jobs lock each file as the game does,** and hold the lock until they're done with it.

If one doesn't, a file that it replaces, rewrites, deletes or moves after the tool has read it still
isn't saved over or made again. That player is put off as busy, and then read afresh or failed as
missing. A save swaps its draft with the player's file, which fails if that's gone. It then looks at
what it took out, and swaps it back unless it's just what was read.

**The limits,** for a job that takes no lock:

- If it replaces a file just before the swap, the tool's version has the name until the swap back.
  That's a few system calls later, and one read of the file if it was rewritten in place. A kill, a
  power cut, a disk error or a second change to that player in that instant can lose the job's work.
- If it opens a file during a save, and writes to it only after that look, the write is lost.
- On a disk that can't swap two names, the tool looks and then renames. A change between those two
  steps is undone. Ext4, XFS, Btrfs and tmpfs can swap.

## What's proved

About one player:

- A gift follows the campaign's terms, and losing more time never pays less.
- A grant doesn't change a player who already has its receipt. Anyone else gains exactly the gift,
  between inventory and mailbox, and a receipt that says so.
- Every stack that a gift touches is within its limit, and no gift takes a slot that isn't there.
  An item takes a free slot only if the ordinary stacks that it had are full, and is mailed only if
  there's no room.
- A grant leaves the old letters as they were, and each stack in its place, with its fields.
- A recall acts once, keeps the receipt, and never takes more than the player has had.
- It takes the campaign's unopened letters. From ordinary stacks it takes the rest of the gift, less
  all that has gone. That's counted from the gift, or from what remained when its due last changed,
  by the rise in `spent` or the drop in what they hold, whichever is more. If `spent` has fallen, it
  takes only the letters.
- A recall never adds a stack or a letter, raises one's count or changes its other fields. Letters
  that the campaign didn't send, and stacks of other items, stay exactly as they were.
- No grant or recall changes the count of any other item, another campaign's receipt, or the game's
  own fields.
- Nor does it change, remove or add a special stack or a message, or reorder the messages.
- A grant that's recalled straight away leaves as many ordinary items of each kind in the inventory
  as before, and as many items in the mailbox.

About one player's amend, unless their receipt is recalled or has a total over 9 × 10^18:

- It leaves a receipt with the new dues, and changes nothing if those were the dues already. With no
  receipt it's a grant, or changes nothing if nothing is due.
- If an item's due changes, they end up having had just that due, plus any excess that a recall
  couldn't take back either. If it doesn't change, they neither gain nor lose any of that item.
- The receipt records exactly what they gained or lost. What a recall would take changes by the same
  amount, so earlier use never counts against a top-up.
- It takes from a stack only after the campaign's letters, and mails only if there's no room left.
- No stack is raised over its corrected limit, and no slot is taken that isn't there.
- It keeps special stacks, messages, others' letters and receipts, and the game's own fields.
- With no play in between, a grant and any amends leave as many of each item as one grant of the
  last figures.

About the list, given the players who were found in the folder:

- A row means the player with exactly its name, or else the only one whose name differs from it just
  in the case of A to Z. Any other row keeps its name, and changes nobody if it fits several
  players.
- No row is dropped or added, and each keeps its time. A list is refused for its capitals only if
  two rows mean one player.
- A list whose names all match exactly is taken as it is, in its order.
- A grant or an amend saves a player only if a row has their name, in some capitals.
- No row makes a run open or replace a hidden file, or one that isn't directly in the players'
  folder.

About one run, whatever the progress file holds, where a listed player is the one whom a row means:

- If a grant exits with 0, each eligible player's file was read or saved with a receipt whose latest
  dues are just their gift, and which isn't recalled.
- If an amend exits with 0, the same holds of each listed player and their corrected dues, except
  that one who's due nothing may have no receipt.
- If a recall exits with 0, each player's file that it found in the folder was read or saved with a
  recalled receipt, or with none from that campaign.
- A run that reaches its end has done the same for everyone whom it doesn't count as busy or failed,
  and has then synced the folder.
- A grant saves only an eligible player whose file had no receipt from it. An amend saves only a
  listed player. What's saved is the grant, the amend or the recall of what was read from that file
  after it was locked. That the locks last until the save is only tested.
- A grant pays nobody until it has checked every eligible player for a recalled receipt, and found
  none. An amend does the same for every listed player. That the check reads each file that can be
  read is only tested.
- Only the tool's own hidden files are removed, no file is written in place, and none outside
  `.compensate/` is replaced without being locked first.
- Unless the disk fails, a save's swap is left to stand only if the look at what it took out found
  the original. That the look notices every change is only tested.
- A dry run saves nothing, so its exit code of 0 promises none of the above.
- A player's file is called damaged only after it was read under its lock.

## Where the proofs stop

These are only tested:

- **The files' text.** The proofs begin once the command line, the JSON and the CSV are parsed, and
  end where a player becomes JSON. So tests show that receipts, items' names and the game's fields
  survive a save, which fields make a stack special, and which letters are messages. They also show
  that a player with messages fares the same as one without.
- **The disk and other programs:** that the right folder is opened, a save is whole and durable, a
  lock keeps others out, a replaced file is noticed, a recalled or mistyped id is refused, and a
  grant that paid nobody leaves no sign. So "exactly once" across runs rests on tests too: simulated
  kills, power cuts, disk failures and overlapping runs, each kind of lock and of unlocked job at
  each moment, real locks and jobs, and real killed runs over 3,000 players beside a live game.
- **That a player whose dues are as before isn't saved or waited for,** that a shortfall is never
  collected after more play, and the order of an amend's top-ups and rows.
- **Finding the players for a list or a recall,** even while the game saves them.
- **The tables and messages,** including their shortfalls, the players' names and whom a row was
  taken to mean.
- **That a recall names the paid players who are away,** and that the progress file keeps them.
- **That a run gets anywhere.** The proofs would let it count every player as busy or failed. Whole
  runs are compared with a plain model. Retries have their own tests.
- **That what "remains" really came from the gift.** A model tracks every item, with special stacks.
  If its game doesn't add to `spent` when an item becomes special, its players earn nothing.

The ranges of numbers are checked at run time, as files are read. It isn't proved that the tool
never panics.
