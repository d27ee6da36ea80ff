# Notes

## Open questions
None.

## Rules that must always hold
1. Every eligible player gets a campaign's gift exactly once, whatever happens to the progress
   file, and however often the campaign is killed or run. Nor does that file change what an amend
   or a recall does to a player.
2. No gift or top-up takes a stack over its limit, or an inventory over its slots.
3. Nothing of a gift or a top-up is lost: what doesn't fit is in the mailbox.
4. A recall takes back only what remains of that gift, top-ups included, and only once. An amend
   takes no more than a recall would. The rest is reported as a shortfall, and never collected.
5. No command changes a file that another program has locked, by any kind of lock, and no file is
   ever half written.
6. Nothing else that a player has is changed.
7. No command changes or removes a special stack.
8. A grant that's recalled with no play in between leaves the player as many ordinary items of each
   kind as before.
9. A message is never changed or lost, and makes no difference to what's given or taken back.
10. An amended player has had exactly their due plus the reported shortfall. Repeating the amend
    leaves them unchanged, whatever kills, play or damage to the progress file come between.
11. With no play in between, a grant and any amends leave a player as many of each item as one grant
    of their last figures would.
12. What a player used before a top-up never counts against the top-up.
13. An amend changes nobody if its campaign is recalled, is being run, or has left no sign.
14. A row never pays or amends a player whose name differs from it in more than capitals.
15. A list in which every name matches a file exactly is taken just as it's written.
16. A player's file that's replaced, deleted or moved after it was read isn't saved over or made
    again, but for the instants that README.md gives.
17. A grant that paid nobody and left nobody busy never turns a refused amend or recall into one
    that goes ahead.
18. No command changes an item's name.
19. No row reads or changes a hidden file, or one that isn't directly in the players' folder.

## Other rules
- A stack that's already over its limit, or an inventory that's over its slots, is left so.
- A player is busy if their file has any lock on it, or is open for writing. Linux tells that last
  only to the file's owner, or to root with CAP_LEASE. One who needs no change isn't waited for.
- One letter carries all of an item's overflow, whatever the stack limit. The mailbox has no limit.
- If a player has two gifts of one item, what they've used since counts against both.
- A player who's listed twice, in any capitals, a bad row or an unknown field in the campaign stops
  the run before anyone is paid, even if one of the rows isn't eligible. Rows that mean no player,
  or several, each fail by themselves.
- A row is matched by the files alone. The progress file never decides whom it means.
- Names are matched once, as a run starts. If any has no file, the players are those in any of five
  listings of the folder, made over a second. A damaged file or a symbolic link counts as a player.
- A row that fits nobody, or more than one player, still counts as listed, and as eligible if its
  time is. Two such rows with exactly the same name stop the run, even if no player could have it.
- Players can be added to the list and the campaign run again. An eligible one whose latest dues
  aren't what the terms now give gets nothing more from a grant, and counts as failed.
- A grant's table has a row for each item that a player was ever given, even if it's no longer due.
- An amend that changes only a stack limit changes nobody. No amend moves what's already been given
  between stacks, or from a letter into a slot that it has freed.
- An amend tops up in the order of the corrected campaign's items, and its overflow is a new letter.
- An amend's summary counts a player as amended if it saved them, even with only a shortfall, or
  with their first gift. One who has no receipt and isn't eligible isn't counted.
- A grant reads only the eligible players. So it doesn't notice a paid one whose row is corrected to
  0 minutes, or a recalled receipt of one who isn't on its list.
- A player whose file is restored from before the gift is paid by the next run. One who's restored
  from before an amend is corrected by the next amend.
- A player's file that's missing, damaged or a symbolic link is reported, and never made or mended.
- A letter that has an item and no valid count is damage, as is a stack that's null or has no item.
  So is an entry in a mailbox that's neither an object nor null.
- A saved file is indented afresh, and the game's own fields come after the tool's. A hard link to
  it keeps the old contents.
- In a table, a `'` is put before a name that a spreadsheet would take for a formula.
- A count in a stack, a letter or a reward is at most 10,000,000,000. A receipt's totals may be
  larger. If one is over 9 × 10^18, an amend that would change the player fails them instead.
- A recall looks at every visible `.json` file that's in any of five listings of the folder, made
  over a second. It refuses an id that it finds no sign of.
- A file that the game has moved aside just as its turn comes is reported as missing. The next run
  handles it. That's a failure, and is in place of the line that says they have no file.
- The progress file keeps everyone who was ever paid, whatever later lists say. So a recall names,
  in order of name, even an absent player whom an earlier recall reached.
- A grant that finds everyone paid already has paid nobody, and so adds no sign. It still lists them
  in the progress file. One that stops with exit code 2 has left nobody busy.
- A progress file that isn't text is ignored, and a grant or an amend replaces it. If it can't be
  read for another reason, they leave it as it is, and record nobody until they're run again.
- A recall stops a running grant or amend of its campaign, and that id can't be used again.
- If a recall's mark is deleted, a grant goes by its eligible players' receipts. It pays nobody if
  any of them is recalled. One that it can't read at the start stops it only when their turn comes.
  An amend does the same with all of its listed players.
- A recall or an amend takes its letters first, and then from the last stacks. A shortfall doesn't
  change the exit code.
- They remove each stack that they empty, and any empty ordinary stack of that item on their way.
- If an item's `spent` count has gone down since its due was last set, they take only the letters.
