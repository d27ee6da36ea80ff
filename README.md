# compensate

After an outage, a game's crew owes gifts to thousands of players, and each player is a file in a
folder. This tool works out each gift from the time that the player lost, and adds it to their file
exactly once, while the game is running. It can also correct a mistaken campaign, or take it back.
It runs on Linux, on a local disk.

## Try it

From the project's top, build the tool and pay the sample players:

    stet build -o tmp/compensate
    rm -rf tmp/demo && cp -r demo tmp/ && cd tmp/demo
    ../compensate grant players jan-7.json lost.csv

It prints a summary on standard error, and the gifts as CSV. Ann had room for only five potions, so
the rest of her gift is in her mailbox.

    player,item,given,mailed
    ann,potion,30,25
    ann,gem,3,3
    bo,potion,5,0
    bo,gem,1,0

Suppose that Ann really lost only an hour. An **amend** takes the corrected figures, and gives or
takes back the difference:

    printf 'player,lost_minutes\nann,60\n' > ann.csv
    ../compensate amend players jan-7.json ann.csv

    player,item,due,given,mailed,taken_back,shortfall
    ann,potion,10,30,25,20,0
    ann,gem,1,3,3,2,0

A **recall** takes back what remains of everyone's gift, and lists the shortfalls. Here Bo first
drinks three potions:

    sed -i 's/"count": 7/"count": 4/' players/bo.json
    ../compensate recall players jan-7

    player,item,given,taken_back,shortfall
    bo,potion,5,2,3

In every table, `given`, `mailed` and `taken_back` are totals over the campaign's life.

## Running a campaign

- **The campaign** ([sample](demo/jan-7.json)) has an `id` and `rewards`. A player is eligible if
  they lost any time, and at least `minimum_minutes`. They get each item's `per_hour` for that time,
  rounded up, and at most `max`. The gift fills their stacks up to `stack_limit`, then their free
  slots, and the rest goes in a letter.
- **The list** ([sample](demo/lost.csv)) is CSV with the columns `player` and `lost_minutes`.
- **A player** ([sample](demo/players/bo.json)) is `NAME.json`, with `slots` and an `inventory` of
  `{"item", "count"}`. It may have a `mailbox` of the same, where the tool's letters also have a
  `campaign`. The tool adds `receipts`, and `mailbox` and `spent` if they're missing or null. It
  keeps every field that it doesn't know.

Busy players are put off. When the rest are done, they're tried each second for `--wait`, which is
30s by default. `--dry-run` changes nothing, and puts off only those whose files are half written.
Paying 50,000 players has taken from 30 seconds to three minutes, depending on the disk.

| Exit code | Meaning |
|-|-|
| 0 | Everyone is done, and it's on the disk. |
| 1 | Some players failed and are named, or the table couldn't be printed. Others may be busy too. |
| 2 | It stopped for bad input, a folder error, or a running, recalled or unknown campaign. |
| 3 | Only busy players are left. |

**To resume, run the same command again.** The players' receipts decide who has been paid, so nobody
is paid twice. The table covers the earlier runs too.

## What the crew must do

- **Run it as the game's user or as root,** so that the files keep their owner. A run as root leaves
  `.compensate/` owned by root, which can keep the game's user from running the tool afterward.
- **Read a dry run first.** Check whom each row is `taken to mean`, and check the last row. A list
  that's cut short inside its last number is taken as whole, so `bo,180` can become `bo,18`.
- **Repeat only the latest figures.** Running an old grant or amend again can undo a later
  correction, with exit code 0.
- **Run a recall again if it says that another run is under way.** It gives up on a running grant or
  amend after ten seconds. It has then marked the campaign as recalled, but taken nothing back.
- **Keep `.compensate/`,** in the players' folder. It has each campaign's lock file, progress file
  and mark of a recall. The mark protects those whom a mistaken campaign hadn't reached.
- **Have any job that restores, deletes or archives players lock each file as the game does,** until
  it's done with it.
- **Don't swap the players' folder during a run.** The run would go on in the old one.

## What the game must do

- Keep `receipts`, and each letter's `campaign`, when it saves.
- Lock a player's file, check that the locked file still has that name, and only then read it. Hold
  the lock until it has written. `open_locked` in [test/live_game.py](test/live_game.py) shows how.
  The lock may be flock or fcntl, read or write, on all of the file or on a part.
- Keep a player's file under its name, or put it back within a second. If it's away for longer, a
  recall takes nothing from that player, and their row may be matched to a namesake.
- Add to `spent`, by item, whatever leaves the inventory and the mailbox, or becomes
  [special](#special-stacks-and-messages). Otherwise the tool sees only a drop in what a player
  holds, and may take items that they earned after using the gift.
- Never reset `spent`, since a recall or an amend may then take earned items too.

## The rules

### Names

A row means the player with exactly that name, even if their file is busy or damaged. Failing that,
it means the one whose name differs only in the case of A to Z, so `ANN` finds `ann.json`, but `É`
isn't `é`. The run says so before it changes anyone, as in `ANN: taken to mean ann`, and then goes
by the file's name. Items and campaign ids have to match exactly.

A row that fits several players, or none, fails by its listed name, and the others go on. A grant
doesn't fail a row that isn't eligible. A name that begins with a dot, or has a slash or a NUL, fits
nobody. An empty name stops the run before anyone is paid, and so do two rows for one player.

### Amends and recalls

An amend can be run any number of times, up or down, and leaves alone those who aren't listed. A
player's *due* is what a grant would give by the new figures, or 0. What they've *had* is all that
was given, less all that was taken back, so it includes what they've used.

- An excess is taken back as a recall would take it, letters first. All that has been spent since
  the gift counts against it. What no longer remains is a *shortfall*, which is never collected, but
  counts as had if the due rises.
- Whatever is lacking is then topped up as a grant would give it, by the corrected stack limits.
- When an item's due changes, its count starts afresh from what remains. So earlier use never counts
  against a top-up. A recall takes back top-ups too.
- An eligible player with no receipt gets an ordinary grant. One whose dues are as before isn't
  saved or waited for. One whose file is missing or damaged fails, even if nothing is due.
- A grant never corrects a gift. It fails a player whose latest dues don't match its figures.

An amend or a recall exits with 2 unless it finds a *sign* of its campaign, which is a player's
receipt or the lock file. So a wrong folder or a mistyped id can't look like success. A grant that
ends with nobody paid and nobody busy neither adds a sign nor removes one, but counts as one while
it runs. A recall stops a running grant or amend, and its id can't be used again.

A recall and its dry run name each player whom the progress file has as paid, but whose file is
gone, as in `wendell: was paid, but has no file`. Run the recall again if they come back.

### Special stacks and messages

A stack is *special* if it has any field besides `item`, `count` and `campaign`, whatever its value,
as in `"bound": false`. The others are *ordinary*. No command adds to a special stack or takes from
one, though it takes a slot. It doesn't count toward what a player holds, so gift items that have
become special are a shortfall. A letter with an item counts whatever other fields it has, and so
does all that's in `spent`.

A letter that's null, or whose `item` is missing or null, is a *message*. It holds nothing, whatever
its other fields, and is kept as it is.

## What is proved

These hold for every input, from where it has been parsed to where a player is turned into JSON.

**One player's grant or recall:**

- A gift follows the campaign's terms, and losing more time never pays less.
- A grant doesn't change a player who has its receipt. Anyone else gains exactly the gift, and a
  receipt that says so. They keep their letters, and each stack stays in its place with its fields.
- Every stack that a gift touches is within its limit, and no gift takes a slot that isn't there.
  Old stacks are filled before free slots, and an item is mailed only if there's no room.
- A recall acts once, keeps the receipt, and never takes more than the player has had. It takes the
  campaign's unopened letters, and then the rest of the gift from ordinary stacks, less all that has
  gone since its due was last set. That's the rise in `spent` or the drop in what they hold,
  whichever is more. If `spent` has fallen, it takes only the letters.
- A recall never adds a stack or a letter, raises one's count or changes its other fields.
- Neither changes other items, others' letters or receipts, special stacks, messages or the game's
  own fields.
- A grant that's recalled at once leaves as many of each item as before, both in ordinary stacks and
  in the mailbox.

**One player's amend,** unless their receipt is recalled or has a total over 9 × 10^18:

- It leaves a receipt with the new dues, and changes nothing if those were the dues already. With no
  receipt, it grants whatever is due.
- If an item's due changes, they end up having had just that due, plus any excess that a recall
  couldn't take back either. Otherwise they neither gain nor lose any of it.
- The receipt records exactly what they gained or lost, and what a recall would take changes by the
  same amount.
- It takes letters before stacks, mails only for lack of room, and keeps within the slots and the
  corrected stack limits.
- It keeps special stacks, messages, others' letters and receipts, and the game's own fields.
- With no play in between, a grant and any amends leave as many of each item as one grant of the
  last figures.

**The list,** given the players who were found in the folder:

- Each row is matched as [Names](#names) says, and keeps its time. None is dropped or added, and one
  that fits several players changes nobody.
- Matching refuses a list only if two rows mean one player, and takes an exact list as it is.
- No row makes a run open or replace a hidden file, or one that isn't directly in the folder.

**One run,** whatever the progress file holds:

- If a grant exits with 0, each eligible player's file was read or saved with a receipt for just
  their gift, which isn't recalled. The same holds for an amend and each listed player's dues,
  except that one who's due nothing may have no receipt.
- If a recall exits with 0, each file that it found was read or saved with a recalled receipt, or
  with none from that campaign.
- A run that reaches its end has done the same for all whom it doesn't count as busy or failed, and
  has then synced the folder. A dry run saves nothing, so it promises none of this.
- A grant saves only an eligible player with no receipt, and an amend only a listed one. What's
  saved is the grant, the amend or the recall of what was read after the file was locked.
- A grant pays nobody until it has checked every eligible player for a recalled receipt, and found
  none. An amend checks every listed player.
- Only the campaign's own lock file and its draft are ever removed. No file is written in place, and
  none outside `.compensate/` is replaced, or called damaged, without being locked first.
- A save swaps a draft with the player's file. Unless the disk fails, the swap is left to stand only
  if a look at what it took out found the original.

## What is only tested

- Tests show that receipts, items' names and the game's fields survive a save, which stacks are
  special, which letters are messages, and that messages make no difference to a gift.
- "Exactly once" across runs rests on tests too. They show that the right folder is opened, a save
  is whole and durable, locks keep others out until the save, and a changed file is noticed. They
  simulate kills, power cuts, disk failures, overlapping runs, locks and unlocked jobs, and kill
  real runs over 3,000 players beside a live game.
- Tests show that a recalled or mistyped id is refused, that the check for a recalled receipt reads
  each file that it can, and that a grant that paid nobody leaves no sign.
- Finding the players, naming those who are away, the tables, the messages and the order of top-ups
  are only tested.
- Tests show that an unchanged player isn't saved or waited for, and that a shortfall is never
  collected later.
- The proofs would let a run count everyone as busy or failed. So retries are tested, and whole runs
  are compared with a plain model.
- A model that tracks every item shows that what "remains" really came from the gift. If its game
  doesn't add to `spent` when an item becomes special, its players earn nothing.

The ranges of numbers are checked as files are read. It isn't proved that the tool never panics.

## Rare limits

**Names**

- Each run matches its rows afresh, so a repeated list can pay a second player for one row, with
  exit code 0. If `Ann.json` is archived and `ann.json` is there, the row `Ann` pays or amends
  `ann`, and says so. If that row paid `ann` and `Ann` then signs up, the next grant pays the
  newcomer, and an amend corrects only the newcomer, with no message.
- A name that begins with U+FEFF, or has U+10FEE9, can be mistaken for another. With the first, a
  recall can miss a paid player who's away, or name the wrong one. The second is read as the byte E9
  in a file's name, so its row fails, or pays the player whose name has that byte.
- A campaign is refused if an item's name has half a surrogate pair, as in `"Sword \ud83d"`. In a
  player's file, such a name is kept exactly.

**The tool's own files**

- A grant that paid nobody may still leave a sign, if it's killed, meets a power cut or a disk
  error, or was run by an earlier build. To undo that, delete `.compensate/ID.lock`.
- An amend reads only the listed players, unless the lock file is gone. So if just a recall's mark
  is deleted, and no listed player has a recalled receipt, it misses the recall.
- The progress file lets a resumed run start with the unpaid. It may be lost or damaged, and a
  killed run leaves out those whom it paid in its last second. A recall can't name them if they're
  away.
- A kill can leave a save's draft, `.compensate-ID.draft`, beside the players. The campaign's next
  run removes it.

**Other programs**

- An fcntl lock that begins at offset 3 × 2^61 or later isn't seen.
- A lease (`F_SETLEASE`) isn't taken for a lock. If its holder doesn't give it up, the run can stall
  for 45 or 90 seconds, whatever `--wait` says, and then changes the file.
- A job that takes no lock is still noticed if it replaces, rewrites, deletes or moves a file that
  the tool has read. That player is put off, and then read afresh or failed as missing. But the
  job's work can be lost in three cases:
  - It changes the file just before a save's swap, and a kill, a power cut, a disk error or a second
    change comes before the swap back. That gap is a few system calls, and at most one read of the
    file.
  - It opens the file during a save, and writes only after the tool's last look.
  - The disk can't swap two names, and the change comes between the tool's last look and its rename.
    Ext4, XFS, Btrfs and tmpfs can swap.

**Players' files**

- A game that puts a field on every stack, such as its position, has no stacks topped up, and only
  letters recalled.
- A save drops a null `campaign` from a stack or a letter with an item, and `"stet_version": 1` from
  those or a player. Any other `stet_version` there counts as damage.
- A receipt from before stacks could be special still stops a second gift, and can be recalled. If
  the player had special stacks then, the recall may err in their favor.
- A build from before `amend` takes an amended player's file for a damaged one.
