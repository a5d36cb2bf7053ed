# Reviews

## 2027-01-08, at da6e64c

### Bug: after `drop size`, `pick` makes an edit that was never offered
    > new S/M/L Hat
    > piece Brim
    > cast on 19/20/22
    > row k2, [k2, p2] to last 2, k2
      …
      pick 1: change 2 row k1/2/4, [k2, p2] to last 2 sts, k2
      pick 2: change 2 row k5/2/4, [k2, p2] to last 2 sts, k2
      pick 3: change 1 cast on 20/20/24
      pick 4: change 1 cast on 16/20/20
    REPAIR Step 2 of Brim doesn't fit. Use pick, fix, change or cancel.
    > drop size M
    OK The sizes are S/L.
    > pick 1
    OK Brim, 2 steps: 19/22 sts live.

**The right answer** is the suggestion that she was shown, without M: `row k1/4, [k2, p2] to last 2 sts, k2`. It still fits. Refusing the `pick` until she has seen a new list would be right too. README.md says that `pick` takes a suggestion and makes the edit that was asked for, and NOTES.md allows dropping a size during a repair.

**The program** saved `row k2, [k1, p2] to last 2 sts, k2`, so her 2x2 rib became a 1x2 rib in every size. No reply had offered that edit or names it, the counts in the OK are just those that she expected, and `finish` prints it. The old row is gone, since the repair has ended. With `pick 3` instead, it changed step 2 and left the cast-on alone. In 96 of 547 random small repairs, a change of sizes gave at least one of the shown numbers another meaning.

### For the owner to decide
1. **Dropping a size can accept an abandoned edit without a word.** Finish Back with `cast on 20/24/28`, `row k2tog, k to end`, `row k1, p to last 1, k1` and `row p19/23/27`. Then `change 3 row p19/23/26` needs a repair in L alone. Turn to another piece, and `drop size L`. The reply is only `OK The sizes are S/M.`, but Back's edit is now accepted in S and M, `cancel` can't bring back the finished version, and Back has to be finished again. NOTES.md chooses this, though the ticket says that neither command makes her finish a piece again. Should the reply say so, or the drop be refused?
2. **A file's last line is dropped if it has no newline,** even after `strict`. A file that ended in `row k2tog to end`, from a client that then closed its sending side, got only OKs and no BYE, and that row wasn't added. That's safe for a file that was cut short, but nothing tells her, and README.md doesn't mention it.
3. **Without `strict`, a refused `new` leaves the last pattern open.** After `new S/M/m R` got ERR, the next pattern's `piece A` and `cast on 10` went into the finished piece A of the one before. README.md warns that later lines still run.
4. **A note that has grown can't be graded as it stands** (an open question in NOTES.md). One of 200 bytes with `{30.5/32.5/35.5}` took `add size`, but retyping it with a fourth length got ERR.
5. **One address can fill a 512 MB server within its quotas** (the other open question). 113 patterns of 750 notes, each grown from 2 sizes to 20, took up 361 MB in under three minutes, and patterns never expire. That address's further `add size` commands then got `BYE The server is full.` after 30 s. Another designer's sweater could still be printed and edited.

### What else was tried, and found right
- 600 random dialogues of 60 commands, with markers, holders, short rows, edits and changes of size. None closed the connection. With no change of size in between, `pick` made the edit that was shown. Each `list` could be typed back in, and each size printed the same after a change of sizes.
- Counts of 0 in some sizes, overflowing repeats, stitch names that end in digits, sizes named `after` or `Größe`, Persian and emoji in notes, CRLF, an overlong line, an HTTP request, and both examples. A file that begins with a byte order mark gets BYE at its first line.
- Six connections editing one pattern, and then a kill: just the confirmed edits were there. Keys that are nearly right, erasing a pattern that's in use, and a second server on the same folder.
- A log that was cut short, which loses its tail and says so at startup, and an emptied one, which the server refuses.
- 5,000 steps in 20 sizes, with grown notes, markers, 500 stitches and nearly 30,000 instructions, printed in about 1 s with 512 MB. The slowest command found was `print` of 50 pieces, each with 20 markers and nearly 300,000 instructions: 42 s on a busy machine.
