# Notes

## Open questions
None.

## Rules that must always hold
The only exceptions are the limits that README.md gives.

1. Every eligible player gets a campaign's gift exactly once, however often the campaign is killed
   or run. The progress file never decides whom a row means, or what any command does to a player.
2. No gift or top-up takes a stack over its limit, or an inventory over its slots. What doesn't fit
   is in the mailbox.
3. A recall takes back only what remains of that gift, top-ups included, and only once. An amend
   takes no more than a recall would. The rest is reported as a shortfall, and never collected. What
   a player used before a top-up never counts against the top-up.
4. An amended player has had exactly their due plus the reported shortfall. Repeating the amend
   leaves them unchanged, whatever kills or play come between.
5. With no play in between, a grant and any amends leave a player as many of each item as one grant
   of their last figures would. A recall then leaves as many ordinary items as before the grant.
6. Nothing else that a player has is changed or lost, such as a special stack, a message or an
   item's name. A message makes no difference to what's given or taken back.
7. No file is ever half written. No command saves over a player's file, or makes it again, if
   another program has any lock on it, or has replaced, deleted or moved it since it was read.
8. An amend changes nobody if its campaign is recalled, is being run, or has left no sign. A grant
   that paid nobody and left nobody busy never lets a refused amend or recall go ahead.
9. A row never pays or amends a player whose name differs from it in more than capitals. Nor does it
   read or change a hidden file, or one that isn't directly in the players' folder.

## Other rules

### The inputs
- A bad row, an unknown field in the campaign or a repeated player stops the run before anyone is
  paid, even if the row isn't eligible. So does a repeated name that no player could have.
- A row that fits nobody, or several players, counts as listed, and as eligible if its time is.
- A count in a stack, a letter or a reward is at most 10,000,000,000. A receipt's totals may be
  larger. If one is over 9 × 10^18, an amend that would change the player fails them instead.

### Players' files
- A recall's players are the visible `.json` files in any of five listings of the folder, made over
  a second. So are a list's, if any row has no exact file, and only then does it spend that second.
  A damaged file or a symbolic link counts. Rows are matched once, as the run starts.
- A player is busy if their file has any lock on it, or is open for writing. Linux tells that last
  only to the file's owner, or to root with CAP_LEASE. No command waits for one who needs no change.
- A file that's missing, damaged or a symbolic link fails, and is never made or mended. That goes
  for one that the game has moved aside just as its turn comes, which the next run handles. A recall
  doesn't also name that player as having no file.
- A letter that has an item and no valid count is damage, as is a stack that's null or has no item.
  So is an entry in a mailbox that's neither an object nor null.
- A saved file is indented afresh, and the game's own fields come after the tool's. A hard link to
  it keeps the old contents.
- A player who's added to the list, or restored from before the gift, is paid by the next run. One
  who's restored from before an amend is corrected by the next amend.

### Giving and taking
- A stack that's already over its limit, or an inventory that's over its slots, is left so.
- One new letter carries all of an item's overflow, whatever the stack limit. The mailbox has no
  limit.
- An amend tops up in the order of the corrected campaign's items. It never moves what's already
  been given between stacks, or from a letter into a slot that it has freed.
- A recall or an amend takes from the last stacks first. It removes each stack that it empties, and
  any empty ordinary stack of that item on its way.
- If a player has two gifts of one item, what they've used since counts against both.
- A grant reads only the eligible players. So it doesn't notice a paid one whose row is corrected to
  0 minutes, or a recalled receipt of one who isn't on its list.
- If a recall's mark is deleted, a recalled receipt that can't be read at the start stops a grant or
  an amend only when that player's turn comes.

### The output
- A grant's table has a row for each item that a player was ever given, even if it's no longer due.
- In a table, a `'` is put before a name that a spreadsheet would take for a formula.
- An amend's summary counts a player as amended if it saved them, even with only a shortfall, or
  with their first gift. One who has no receipt and isn't eligible isn't counted.
- Every row that's matched in other capitals is named, eligible or not, in the list's order. The
  tables are in the order of the files' names.
- Naming such a row, or a paid player who's away, changes neither the table, the summary nor the
  exit code. A shortfall doesn't change the exit code.

### The tool's own files
- The progress file keeps everyone who was ever paid, whatever later lists say. So a recall names,
  in order of name, even an absent player whom an earlier recall reached.
- A progress file that isn't text is ignored, and a grant or an amend replaces it. If it can't be
  read for another reason, they leave it as it is, and record nobody until they're run again.
- A grant that finds everyone paid already has paid nobody, and so adds no sign. It still lists them
  in the progress file. One that stops with exit code 2 has left nobody busy.
