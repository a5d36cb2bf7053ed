# Notes

## Open questions
- **May a piece be finished with live stitches on the needle?** The spec only forbids stitches that are set aside. So it may, as for grafting, and the instructions say how many remain.
- **What is a row that isn't "full"?** It's taken to be a short row, which turns before the end. The stitches available to the next row are those between the turn and the edge. That goes for a `round` too, so after `short k10` on 40 stitches, `round k10` is accepted. The alternative is to require a round to start with every live stitch available.
- **Should a pattern outlive its connection?** The spec doesn't say. A sweater takes hours to enter, so every change is saved, and a secret key opens the pattern again.
- **Should a pattern ever expire?** Anyone may start one, and it stays in memory until it's erased. An address can add about 150 MB a day, so enough addresses or days still fill the server. The alternatives are to drop patterns that nobody has opened for a long time, or to admit only known designers.
- **Should a note's numbers be split by size?** A note is printed as it stands, so every knitter sees all of `note Work 30/32/34 cm`. Splitting it would also catch a fraction or a date, unless it had a notation of its own.
- **Should a refused line stop a file?** A line that gets `ERR` is skipped, and later lines still run, so look for `ERR` after sending a file. A piece can then be finished with a mistyped row missing. After a refused `new` or `piece`, the steps go to the pattern or piece that was open before. The alternative is to refuse everything until the designer acknowledges the error.

## Rules that must always hold
1. Every full row that was accepted uses exactly the stitches available, in every size.
2. No stitch appears or vanishes unless one of my stitches makes or uses it. What I set aside is what I get back.
3. I can't finish a piece while any size has stitches set aside.
4. When I change an earlier row, nothing is printed until all the later ones fit again.
5. A suggested repair makes the row fit in every size, and leaves alone the sizes that were right.
6. A knitter's instructions have the counts for her size, and no others.
7. A change that the server confirmed is never lost, and nobody sees my pattern without its key.

## Other rules
- Repair mode shows only the first step that doesn't fit. Until every step fits, plain new steps are refused, though `change`, `insert` and `delete` work, and `cancel` drops all of those edits. Other pieces can be worked on meanwhile, and a repair survives a lost connection.
- A suggestion moves one count by up to 50, and never to 0. That count is in the broken step, the latest repeat or the latest cast-on, with up to three suggestions for each. Later steps may then need repairs of their own. A huge row or piece may get fewer suggestions, or none.
- A count inside brackets that's the same in all sizes is never suggested to differ by size.
- Editing a finished piece makes it unfinished.
- A repeat of steps covers earlier rows and the notes between them, but no cast-on or other repeat. It follows its rows when steps are inserted or deleted, and takes in a step that's inserted among them. Its only row can't be deleted.
- While a row uses a stitch, only that stitch's meaning can be redefined, and its name keeps its spelling. A name can't be another's once all its final digits are dropped, as `k2` would be.
- A holder belongs to one piece, takes one lot of stitches at a time, and is resumed whole. `resume` needs that holder in every size that works the row.
- A short row can't cross the start of a round. Right and wrong sides aren't tracked.
- A row on empty needles is a mismatch, unless it makes stitches or resumes a holder. A size may work 0 stitches of a short row, and so 0 on the way back.
- Names, and the first word of a command, ignore the case of ASCII letters.
- An erased pattern may stay in the server's files for up to a day.
- Once one connection changes a pattern, any other has to `open` it again.
- The connection closes after a wrong key, an unknown command or a line that isn't clean UTF-8 text before a pattern is open, an overlong line, a failed save, or an hour of silence.
- A pattern has at most 20 sizes, 50 pieces, 500 stitches in its dictionary, 5,000 steps and 30,000 instructions. One size of a piece has at most 100,000 live stitches, 50 holders, and 300,000 instructions with its rows repeated. A step, a stitch or a pair of brackets counts as one instruction, and a hold or a resume as ten.
- A line has at most 8,192 bytes and 16 levels of brackets. A name has 40 bytes (a stitch's 24), and a title, note or meaning has 200.
- In any 24 hours, an address may start 200 patterns and add 150,000 instructions to patterns. Deleting earns none back. Beyond that, a line that would add more isn't saved and closes the connection, while other commands still work. A restart clears these counts.
