# Notes

## Open questions
SPEC.md names no game, so these were decided here. Check them against the real one.

1. **What is a player's file?** One JSON file for each player, in one folder. The game has to keep
   the `receipts` field when it saves.
2. **What is a locked file?** One with an flock or an fcntl write lock on it, or that's open for
   writing. A save puts a new file at the name, so once the game has its lock, it has to check that
   the name still leads to the file that it locked, and open it again if not.
3. **Where does lost playing time come from?** From a list that the crew supplies, in minutes.
4. **What remains of a gift, once it's mixed into a stack?** Only what must still be there,
   whichever items the player used. So all that they've used since counts against the gift, and if
   they have two gifts of one item, against both. This needs the game to keep a `spent` count for
   each item. Without one, only a drop in what the player holds can be seen, and items that were
   used and then earned again look like the gift.
5. **Does a gift take free slots?** Yes, after it has filled the existing stacks.
6. **Is a letter a stack?** No. One letter carries all of an item's overflow, and the mailbox has
   no limit, so a typo in a campaign can't bury a player in letters.

## Rules that must always hold
1. Every eligible player gets a campaign's gift exactly once, whatever happens to the progress
   file, and however often the campaign is killed or run.
2. No gift takes a stack over its limit, or an inventory over its slots.
3. Nothing of a gift is lost: what doesn't fit is in the mailbox.
4. A recall takes back only what remains of that gift, and only once. The rest is reported as a
   shortfall.
5. A busy player's file is left alone, and no file is ever half written.
6. Nothing else that a player has is changed.

## Other rules
- A stack that's already over its limit, or an inventory that's over its slots, is left so.
- Stacks match by `item` alone, whatever other fields they have.
- A player who's listed twice, a bad row or an unknown field in the campaign stops the run before
  anyone is paid.
- Players can be added to the list and the campaign run again. One whose receipt is for a different
  gift than the terms now give gets nothing more, and counts as failed.
- A player whose file is restored from before the gift is paid by the next run.
- A player's file that's missing, damaged or a symbolic link is reported, and never made or mended.
- A saved file is indented afresh, and the game's own fields come after the tool's.
- A count in a stack, a letter or a reward is at most 10,000,000,000.
- A recall looks at every visible `.json` file in the folder, and refuses an id that it finds no
  sign of.
- A recall stops a running grant of its campaign, and that id can't be granted again.
- A recall takes its letters first, and then from the last stacks. A shortfall is never collected
  later, and doesn't change the exit code.
- If an item's `spent` count has gone down since the gift, a recall takes only the letters.
