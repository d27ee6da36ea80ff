# Reviews

## 2027-01-08, at 82fc336

One small bug was seen. Nobody was paid twice, and no gift was lost.

**Tried, on the built tool:**
- Odd JSON, CSV, names and campaigns, the largest counts, and player files of up to 18 MB.
- Links, pipes and folders in place of a player or the progress file; ACLs and owners; a failed
  write; closed output; and piping the tool into itself.
- Eight kills in one grant of 6,000 players, and 84 overlapping runs beside a game that saved
  200,000 times under four kinds of lock.
- 40 random histories of 150 players, with two campaigns, amends, recalls and play, against a
  separate model. Each dry run printed the same table as its real run.

### Bug

1. **A save renames an item that has half a surrogate pair in its name, even in a special stack.**
   It's rare, but a game in JavaScript writes one when it cuts a name short inside an emoji.
   - Input: grant demo/jan-7.json to `ann,60`, where `ann.json` is
     `{"slots": 2, "inventory": [{"item": "Sword \ud83d", "count": 1, "bound": true}]}`.
   - Right answer: the sword is kept as it was, as the same text is in a message or a game's own
     field, or else Ann fails as damaged. NOTES.md's rules 6 and 7 say that nothing else is changed,
     and README.md's limit on a save doesn't list this.
   - Seen: exit code 0 with no warning, and the item's name now ends in U+FFFD. A recall doesn't
     restore it. A letter's `item` and a key of `spent` are changed in the same way.

### For the owner to decide

Each was seen. The first seven are known limits or rules, but could hurt a player or the crew.

1. **Running the same list again can pay a namesake, with exit code 0.** The row `Ann` pays `Ann`.
   If `Ann.json` is then archived, the next run pays `ann` too. Likewise, if the row paid `ann` and
   `Ann` then signs up, the next run pays the newcomer, and an amend corrects only the newcomer.
   README.md gives the first case, but also calls a repeat "always safe".
2. **One row can stop the whole list, even if it isn't eligible.** `ann,60` with `ANN,0` exits with
   2 and pays nobody (NOTES.md's question 1). So does a typed name such as `AC/DC,0` or `.x,0`. A
   login log is likely to have both kinds.
3. **Without `spent`, a recall takes earned items.** A player used all 10 of a gift and earned 6.
   The recall took those 6, with no warning.
4. **With a recall's mark deleted, the campaign pays again.** A grant and an amend each paid a new
   player, when no listed player had a recalled receipt.
5. **With the progress file lost, a recall doesn't name a paid player who's away,** and exits with 0.
6. **Use counts against each of two gifts.** After two gifts of 10 and 5 used, the two recalls
   reported a shortfall of 10 in all, and left the player 5.
7. **Any field that the game adds to a stack puts it out of a recall's reach.** With `"pos": 0`, an
   unused gift of 10 was all shortfall.
8. **A recall can give up while the grant that it stops is still reading.** A second into a grant
   over 50,000 files of 50 KB, a recall waited 10 s, and exited with 2 and "another run of campaign
   c is under way". It had marked the campaign as recalled without saying so, and took nothing back
   until it was run again. The grant paid nobody more.
9. **A lease isn't taken for a lock.** If a program holds `F_SETLEASE` on a player's file and
   doesn't give it up, the whole run stalls for 45 s (read) or 90 s (write), despite `--wait 2s`.
   The file is then changed.
10. **A run as root leaves `.compensate/` owned by root,** with mode 755, in the game user's folder.
    That should keep the game's user from any later grant, amend or recall, though running as a
    second user wasn't tried.

### What's called proved

In a scratch copy, two slips left every claim proved, and tests failed on them: dropping the
exclusive lock before the save, and having the look for a recalled receipt pass over every readable
file. README.md now says that those two jobs are only tested.
