# Reviews

## 2027-01-08, at da6e64c

### Bug: after `drop size`, `pick` makes an edit that was never offered
    > new S/M/L Hat
    > piece Brim
    > cast on 19/20/22
    > row k2, [k2, p2] to last 2, k2
      …
      pick 1: change 2 row k1/2/4, [k2, p2] to last 2 sts, k2
      pick 2: change 2 row k5/2/4, [k2, p2] to last 2 sts, k2
      pick 3: change 1 cast on 20/20/24
      pick 4: change 1 cast on 16/20/20
    REPAIR Step 2 of Brim doesn't fit. Use pick, fix, change or cancel.
    > drop size M
    OK The sizes are S/L.
    > pick 1
    OK Brim, 2 steps: 19/22 sts live.

**The right answer** is the suggestion that she was shown, without M: `row k1/4, [k2, p2] to last 2 sts, k2`. It still fits. Refusing the `pick` until she has seen a new list would be right too. README.md says that `pick` takes a suggestion and makes the edit that was asked for, and NOTES.md allows dropping a size during a repair.

**The program** saved `row k2, [k1, p2] to last 2 sts, k2`, so her 2x2 rib became a 1x2 rib in every size. No reply had offered that edit or names it, the counts in the OK are just those that she expected, and `finish` prints it. The old row is gone, since the repair has ended. With `pick 3` instead, it changed step 2 and left the cast-on alone. In 96 of 547 random small repairs, a change of sizes gave at least one of the shown numbers another meaning.

### For the owner to decide
1. **Dropping a size can accept an abandoned edit without a word.** Finish Back with `cast on 20/24/28`, `row k2tog, k to end`, `row k1, p to last 1, k1` and `row p19/23/27`. Then `change 3 row p19/23/26` needs a repair in L alone. Turn to another piece, and `drop size L`. The reply is only `OK The sizes are S/M.`, but Back's edit is now accepted in S and M, `cancel` can't bring back the finished version, and Back has to be finished again. NOTES.md chooses this, though the ticket says that neither command makes her finish a piece again. Should the reply say so, or the drop be refused?
2. **A file's last line is dropped if it has no newline,** even after `strict`. A file that ended in `row k2tog to end`, from a client that then closed its sending side, got only OKs and no BYE, and that row wasn't added. That's safe for a file that was cut short, but nothing tells her, and README.md doesn't mention it.
3. **Without `strict`, a refused `new` leaves the last pattern open.** After `new S/M/m R` got ERR, the next pattern's `piece A` and `cast on 10` went into the finished piece A of the one before. README.md warns that later lines still run.
4. **A note that has grown can't be graded as it stands** (an open question in NOTES.md). One of 200 bytes with `{30.5/32.5/35.5}` took `add size`, but retyping it with a fourth length got ERR.
5. **One address can fill a 512 MB server within its quotas** (the other open question). 113 patterns of 750 notes, each grown from 2 sizes to 20, took up 361 MB in under three minutes, and patterns never expire. That address's further `add size` commands then got `BYE The server is full.` after 30 s. Another designer's sweater could still be printed and edited.

### What else was tried, and found right
- 600 random dialogues of 60 commands, with markers, holders, short rows, edits and changes of size. None closed the connection. With no change of size in between, `pick` made the edit that was shown. Each `list` could be typed back in, and each size printed the same after a change of sizes.
- Counts of 0 in some sizes, overflowing repeats, stitch names that end in digits, sizes named `after` or `Größe`, Persian and emoji in notes, CRLF, an overlong line, an HTTP request, and both examples. A file that begins with a byte order mark gets BYE at its first line.
- Six connections editing one pattern, and then a kill: just the confirmed edits were there. Keys that are nearly right, erasing a pattern that's in use, and a second server on the same folder.
- A log that was cut short, which loses its tail and says so at startup, and an emptied one, which the server refuses.
- 5,000 steps in 20 sizes, with grown notes, markers, 500 stitches and nearly 30,000 instructions, printed in about 1 s with 512 MB. The slowest command found was `print` of 50 pieces, each with 20 markers and nearly 300,000 instructions: 42 s on a busy machine.

## 2027-01-08, a second review, at 499e5ba
The code is the same as in the review above, so its bug and its questions are still open.

### Bug: after `drop size`, `fix` can overwrite a step that was never shown as broken
This is close to the bug in `pick`, but needs no suggestion, and README.md's warning names only `pick`.

    > new S/M/L Hat
    > piece Brim
    > cast on 20/24/28
    > row [k2, p2] to end
    > row p20/24/28
    > change 1 cast on 24/26/28
      2. row [k2, p2] to end
      M: starts with 26 sts, and a repeat of 4 has 26 to fill, where 24 or 28 would fit.
      …
    REPAIR Step 2 of Brim doesn't fit. Use pick, fix, change or cancel.
    > drop size M
    OK The sizes are S/L.
    > fix row [k1, p1] to end
    OK Brim, 3 steps: 24/28 sts live.
    > list
      1. cast on 24/28
      2. row [k2, p2] to end
      3. row [k1, p1] to end

**The right answer** leaves step 3 alone until she's been told that it's now the one in repair. Every reply had named step 2, so that's the step that she was retyping. Changing step 2 would be right, and so would refusing the `fix`.

**The program** replaced her purl row, step 3, and kept the rib that she meant to replace. The OK doesn't say which step changed, and `cancel` can't bring the row back. It takes a `fix` straight after dropping every size that was shown as wrong, so it will be rarer than the bug in `pick`.

### Bug: a lace or shaping row that ends `to last 1` gets no suggestion for that count
    > new S/M/L Shawl
    > piece Edge
    > cast on 21/25/29
    > row k1, [yo, k2tog] to last 1, k2
      2. row k1, [yo, k2tog] to last 1 st, k2
      S: starts with 21 sts, and a repeat of 2 has 19 to fill, where 18 or 20 would fit.
      …
    REPAIR Step 2 of Edge doesn't fit. Use fix, change or cancel.

**The right answer** offers `change 2 row k1, [yo, k2tog] to last 2 sts, k2`, which moves one count by 1 and fits in every size. SPEC.md says that a mismatch suggests nearby counts. NOTES.md lets a suggestion move the count in `to last`, and excuses only a huge row or piece from having any.

**The program** offered nothing. It does offer `to last 2` if she typed `to last 3`, or if the repeat is `[k1, p1]`. The same goes for `[yo, k2tog] to 1 before marker, k2, slip marker`, with 10/12 stitches before the marker. Nothing wrong is saved, and she can still use `fix`.

### For the owner to decide
1. **An old note whose braces happen to keep the rules changes without a word.** In a finished pattern in S/M, saved by the build at 545da08, `note Cable {2/2} left, then {k1, p1} twice` printed as typed. It now prints `Cable 2 left, then k1, p1 twice` in both sizes. NOTES.md protects only the old notes that break the rules. This matters only if patterns from that build exist.
2. **A 512 MB server prints the largest pattern only while it has little else.** With 15 patterns of nearly 29,000 instructions in 20 sizes, 201 MB were in use. `finish` of such a piece then got `BYE The server is full.`, and so did `print` of just one size, after 30 s. Small patterns still printed. README.md's "takes a server with 512 MB" doesn't say so.
3. **"Needs N more" stops counting at a `resume`.** With 16 stitches live and 4 held, `row k18, resume x, k10` "needs 2 more", though it's 8 short. The suggestions were right.
4. **A size that holds nothing is still told to.** `hold 0/2/4 as x` prints `put the next 0 sts on holder x` for the first size, and later has her return them. Other instructions with a count of 0 are left out.

### What else was tried, and found right
- A separate model that knits loop by loop, written for this review, against 37,000 random steps in three sizes, with markers, holders, short rows and repeats. It agreed on which steps fit, which sizes were wrong, the counts, the sections and `finish`. All 6,400 suggestions fitted, and it followed 4,500 printed sizes to their stated counts. Where no suggestion was made, it tried the counts in `to last` and `before marker`, and found only the second bug.
- Data saved by the build before `strict` and by the one before `add size`, with a repair under way, old notes, and stitches called `place` and `marker`. Both examples printed as before. Going back to an older build was refused at startup, with nothing lost.
- A write that fails, and a data folder that's removed, replaced, renamed or reached through a link while in use. No change that wasn't saved got OK. Brackets 16 deep survived a restart, and so did 200 MB of patterns after a kill.
- 60 files sent at once to a 512 MB server, with and without closing the sending side. After SIGTERM in the middle of 20 files, just the confirmed steps were there.
- 64 connections that each kept asking for a 10 s `print`. Another designer's replies took at most 0.02 s.
- Sending a file slows as its pattern grows. In nine sizes, on a busy machine, 400 lace rows took 2 s, 400 rows of 70 instructions took 10 s, and 5,000 short lines took 94 s and wrote 1.9 GB, though the folder stayed near 10 MB or less.
