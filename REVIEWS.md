# Reviews

## 2027-01-08, at 82fc336

One small bug was seen. Nobody was paid twice, and no gift was lost.

**Tried, on the built tool:**
- Odd JSON, CSV, names and campaigns, the largest counts, and player files of up to 18 MB.
- Links, pipes and folders in place of a player or the progress file; ACLs and owners; a failed
  write; closed output; and piping the tool into itself.
- Eight kills in one grant of 6,000 players, and 84 overlapping runs beside a game that saved
  200,000 times under four kinds of lock.
- 40 random histories of 150 players, with two campaigns, amends, recalls and play, against a
  separate model. Each dry run printed the same table as its real run.

### Bug

1. **A save renames an item that has half a surrogate pair in its name, even in a special stack.**
   It's rare, but a game in JavaScript writes one when it cuts a name short inside an emoji.
   - Input: grant demo/jan-7.json to `ann,60`, where `ann.json` is
     `{"slots": 2, "inventory": [{"item": "Sword \ud83d", "count": 1, "bound": true}]}`.
   - Right answer: the sword is kept as it was, as the same text is in a message or a game's own
     field, or else Ann fails as damaged. NOTES.md's rules 6 and 7 say that nothing else is changed,
     and README.md's limit on a save doesn't list this.
   - Seen: exit code 0 with no warning, and the item's name now ends in U+FFFD. A recall doesn't
     restore it. A letter's `item` and a key of `spent` are changed in the same way.

### For the owner to decide

Each was seen. The first seven are known limits or rules, but could hurt a player or the crew.

1. **Running the same list again can pay a namesake, with exit code 0.** The row `Ann` pays `Ann`.
   If `Ann.json` is then archived, the next run pays `ann` too. Likewise, if the row paid `ann` and
   `Ann` then signs up, the next run pays the newcomer, and an amend corrects only the newcomer.
   README.md gives the first case, but also calls a repeat "always safe".
2. **One row can stop the whole list, even if it isn't eligible.** `ann,60` with `ANN,0` exits with
   2 and pays nobody (NOTES.md's question 1). So does a typed name such as `AC/DC,0` or `.x,0`. A
   login log is likely to have both kinds.
3. **Without `spent`, a recall takes earned items.** A player used all 10 of a gift and earned 6.
   The recall took those 6, with no warning.
4. **With a recall's mark deleted, the campaign pays again.** A grant and an amend each paid a new
   player, when no listed player had a recalled receipt.
5. **With the progress file lost, a recall doesn't name a paid player who's away,** and exits with 0.
6. **Use counts against each of two gifts.** After two gifts of 10 and 5 used, the two recalls
   reported a shortfall of 10 in all, and left the player 5.
7. **Any field that the game adds to a stack puts it out of a recall's reach.** With `"pos": 0`, an
   unused gift of 10 was all shortfall.
8. **A recall can give up while the grant that it stops is still reading.** A second into a grant
   over 50,000 files of 50 KB, a recall waited 10 s, and exited with 2 and "another run of campaign
   c is under way". It had marked the campaign as recalled without saying so, and took nothing back
   until it was run again. The grant paid nobody more.
9. **A lease isn't taken for a lock.** If a program holds `F_SETLEASE` on a player's file and
   doesn't give it up, the whole run stalls for 45 s (read) or 90 s (write), despite `--wait 2s`.
   The file is then changed.
10. **A run as root leaves `.compensate/` owned by root,** with mode 755, in the game user's folder.
    That should keep the game's user from any later grant, amend or recall, though running as a
    second user wasn't tried.

### What's called proved

In a scratch copy, two slips left every claim proved, and tests failed on them: dropping the
exclusive lock before the save, and having the look for a recalled receipt pass over every readable
file. README.md now says that those two jobs are only tested.

## 2027-01-08, second review, at a22b52f

This looked where the first didn't. Two small bugs were seen, both with very rare names. The first
point for the owner matters more than either. The code is as it was, so the bug above is still open.

**Tried, on the built tool:**
- A kill, and an I/O error, at each of about 200 real file system calls in each command. Exit code 0
  always meant that the work was done, and a second run always finished it, with nothing left over.
- Other jobs that archive, delete or restore players during a grant, and a swap of the whole folder.
- 20,000 random player files, with odd escapes, spacing and numbers, through a grant and a recall.
  Every value was kept. Also files with 300,000 fields or letters, or nested 500,000 deep.
- 40 odd names through the progress file, file names that aren't UTF-8, ids that look like options,
  signals, an unwritable standard error, few file descriptors, and 5,000 busy players.
- 500,000 players on a memory disk, where a grant took 44 s and a recall 36 s. Only unlikely gifts
  were slow: one player's amend took 25 s with 200,000 stacks, and 43 s with 20,000 kinds of item.

### Bugs

1. **A recall can miss a paid player who's away, or name the wrong one, if their name begins with
   U+FEFF.** That's the invisible byte-order mark, which can come along with pasted text.
   - Input: in a copy of demo/, copy `ann.json` to `<U+FEFF>ann.json`. Grant jan-7.json to the one
     row `<U+FEFF>ann,60`, move that file away, and recall `jan-7`.
   - Right answer: `<U+FEFF>ann: was paid, but has no file`. The progress file has them as paid, and
     README.md says that a recall names each such player.
   - Seen: exit code 0, and nobody is named. With that file back and `ann.json` away, it says
     `ann: was paid, but has no file`, though `ann` was never paid. When another player was paid
     before them, the answer was right.
2. **A name with the private-use character U+10FEE9 is taken for a different name.**
   - Input: a player's file `a<U+10FEE9>.json`, and a grant to the row `a<U+10FEE9>,60`.
   - Right answer: they are paid, since README.md says that an exact name means that player.
   - Seen: exit code 1, and `"p/a\x{e9}.json": no such file or folder`. If the folder has the
     Latin-1 name `a<byte E9>.json` instead, that player is paid with exit code 0, against
     NOTES.md's rule 14.

### For the owner to decide

Each was seen.

1. **A save silently undoes a restore, a deletion or an archiving that takes no lock.** A job went
   through 1,000 players in order during a grant, ten times for each kind:
   - Renaming backups into place: in all ten runs, one restored file was overwritten by the old
     contents plus the gift, and the exit code was 0.
   - Deleting them: in all ten, one to three deleted players came back, and weren't named.
   - Moving them to an archive: in four, a player ended up in both places, and wasn't named. With
     `flock` held for each move, that never happened.

   It's not listed as a bug, since the game has to lock what it writes. But README.md doesn't ask
   that of these jobs, and NOTES.md says that a missing file is never made.
2. **If the players' folder is swapped during a run, the run goes on in the old one.** A backup was
   moved into place while a grant waited for a busy player. The grant exited with 0 and listed
   everyone as paid, though nobody in the new folder was.
3. **A grant that pays nobody still counts as a sign of its campaign.**
   - After a grant in the wrong folder failed every row, a recall in that folder exited with 0 and
     no shortfalls. The real players kept the gift.
   - After a grant with a mistyped id failed every row, an amend with that id was no longer refused,
     and paid everyone a second gift.
   - With `.compensate/` lost after a recall, an amend for a new player was refused. A grant of the
     old list was refused too, and after that the same amend paid.
4. **If the game resets `spent`, a recall may take earned items.** A player who had spent none
   before a gift used all 10 of it, and earned 6. The game then emptied `spent`, and the recall took
   those 6. README.md doesn't tell the game never to reset it.
5. **Running an old command again can undo a correction, with exit code 0.** A grant left `bo` busy,
   and an amend set `bo,0`. Resuming the grant paid the mistaken gift. Likewise, repeating an old
   amend took back a later one's top-up.
6. **A list that's cut short inside its last number is taken as whole.** With `bo,18` for `bo,180`
   and no final line break, Bo got 3 potions in place of 30, and the exit code was 0.
