# Notes

## Open questions
1. **Is a `null` in a mailbox a message?** The ticket's "a letter with no `item`, or a null one" can
   be read either way. We keep it as a message, since that loses nothing and holds up no gift. Any
   other entry that isn't an object is damage.
2. **Does the game ever lock only bytes far past a file's end?** We assume not. Stet's fcntl calls
   stop at offset 3 × 2^61, so a lock that begins there or later isn't seen.

## Rules that must always hold
1. Every eligible player gets a campaign's gift exactly once, whatever happens to the progress
   file, and however often the campaign is killed or run. Nor does that file change what a recall
   takes back.
2. No gift takes a stack over its limit, or an inventory over its slots.
3. Nothing of a gift is lost: what doesn't fit is in the mailbox.
4. A recall takes back only what remains of that gift, and only once. The rest is reported as a
   shortfall.
5. No grant or recall changes a file that another program has locked, by any kind of lock, and no
   file is ever half written.
6. Nothing else that a player has is changed.
7. No grant or recall changes or removes a special stack.
8. A grant that's recalled with no play in between leaves the player as many ordinary items of each
   kind as before.
9. A message is never changed or lost, and makes no difference to what's given or taken back.

## Other rules
- A stack that's already over its limit, or an inventory that's over its slots, is left so.
- A player is busy if their file has any lock on it, or is open for writing. Linux tells that last
  only to the file's owner, or to root with CAP_LEASE. One who needs no change isn't waited for.
- One letter carries all of an item's overflow, whatever the stack limit. The mailbox has no limit.
- If a player has two gifts of one item, what they've used since counts against both.
- A player who's listed twice, a bad row or an unknown field in the campaign stops the run before
  anyone is paid.
- Players can be added to the list and the campaign run again. An eligible one whose receipt is for
  a different gift than the terms now give gets nothing more, and counts as failed.
- A grant reads only the eligible players. So it doesn't notice a paid one whose row is corrected to
  0 minutes, or a recalled receipt of one who isn't on its list.
- A player whose file is restored from before the gift is paid by the next run.
- A player's file that's missing, damaged or a symbolic link is reported, and never made or mended.
- A letter that has an item and no valid count is damage, as is a stack that's null or has no item.
- A saved file is indented afresh, and the game's own fields come after the tool's. A hard link to
  it keeps the old contents.
- In a table, a `'` is put before a name that a spreadsheet would take for a formula.
- A count in a stack, a letter or a reward is at most 10,000,000,000.
- A recall looks at every visible `.json` file that's in any of five listings of the folder, made
  over a second. It refuses an id that it finds no sign of.
- A file that the game has moved aside just as its turn comes is reported as missing. The next run
  handles it. That's a failure, and is in place of the line that says they have no file.
- The progress file keeps everyone who was ever paid, whatever later lists say. So a recall names,
  in order of name, even an absent player whom an earlier recall reached.
- A progress file that isn't text is ignored, and a grant replaces it. If it can't be read for
  another reason, a grant leaves it as it is, and records nobody until it's run again.
- A recall stops a running grant of its campaign, and that id can't be granted again.
- If a recall's mark is deleted, a grant goes by its eligible players' receipts. It pays nobody if
  any of them is recalled. One that it can't read at the start stops it only when their turn comes.
- A recall takes its letters first, and then from the last stacks. A shortfall is never collected
  later, and doesn't change the exit code.
- A recall removes each stack that it empties, and any empty ordinary stack of that item on its way.
- If an item's `spent` count has gone down since the gift, a recall takes only the letters.
