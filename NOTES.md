# Notes

## Open questions
None.

## Rules that must always hold
1. Every full row that was accepted uses exactly the stitches available, in every size.
2. No stitch appears or vanishes unless one of my stitches makes or uses it. What I set aside is what I get back.
3. I can't finish a piece while any size has stitches set aside.
4. When I change an earlier row, nothing is printed until all the later ones fit again.
5. A suggested repair makes the row fit in every size, and leaves alone the sizes that were right.
6. A knitter's instructions have the counts for her size, and no others.
7. A change that the server confirmed is never lost, and nobody sees my pattern without its key.
8. After `strict`, nothing that I sent after a refused line is carried out.
9. Of a list in braces, a knitter sees her own size's entry and no other.
10. No stitch crosses a marker. In every size, a section's count changes only by what I work, cast on, set aside or resume in it, or when a marker splits or joins it.
11. The sections printed for a knitter are the ones that she has on her needles.
12. A new size starts with exactly the counts of the size that it was copied from.
13. Adding or dropping a size changes no other size's counts.
14. `pick` makes only the edit that I was last shown under that number, and `fix` replaces only the step that I was last told doesn't fit.
15. However my notes grow, what I store is counted in my daily quota.
16. Adding a size never makes a note too long to retype.

## Other rules
- A piece may be finished with live stitches, and the instructions say how many remain.
- A row that isn't full is a short row. A `round` straight after one works only the stitches up to the edge, since that's how a knitter gets back to the start of the round.
- Patterns are saved under a key, and never expire.
- `strict` gets OK at any time, lasts until its connection closes, and isn't saved. From then on, a line that would get ERR gets `BYE Line N: ` and the same words, where N counts all of the connection's lines from 1. Every earlier reply still arrives, and what it confirmed stays saved. REPAIR doesn't close the connection, and any other BYE keeps its words.
- One byte order mark at the very start of a connection is ignored. Its line is still line 1, and the mark doesn't count toward that line's length. Anywhere else, it's a character like any other.
- In a note, braces hold one entry for each size, or one for all, separated by slashes. A size's instructions show its entry without the braces or any spaces around it, and `list` shows the note as typed, apart from the entries of sizes that were added or dropped since. A note is refused if a list has the wrong number of entries or an empty one, or if its braces are nested or unmatched. An entry that's only spaces is empty.
- A note that was saved before braces had a meaning, and that breaks those rules, is printed whole as it stands. That's the one exception to rule 9, and it doesn't stop its pattern from being opened, edited or finished. Adding or dropping a size leaves it whole, even if its lists would then have the right number of entries.
- In a note's list that has an entry for each size, a new size gets a copy of the named size's entry, and a dropped size's is taken out. A list of one entry stays as it is.
- Repair mode shows only the first step that doesn't fit. Until every step fits, plain new steps are refused, though `change`, `insert` and `delete` work, and `cancel` drops all of those edits. Other pieces can be worked on meanwhile, and a repair survives a lost connection.
- After an `open`, `add size` or `drop size` that gets OK, `pick` and `fix` get an ERR that tells her to use `status`, until that connection gets a REPAIR reply or starts a new pattern. They get that ERR even if nothing needs a repair.
- A suggestion moves one count by up to 50, and never to 0. That count is in the broken step, the latest repeat or the latest cast-on, with up to three suggestions for each. Later steps may then need repairs of their own. A huge row or piece may get fewer suggestions, or none.
- An increase or a decrease that every size works just once is never suggested to be worked more often, and nor are brackets that have one.
- A count inside brackets that's the same in all sizes is never suggested to differ by size.
- Editing a finished piece makes it unfinished. Adding or dropping a size isn't an edit.
- A size can be added or dropped during a repair. That applies to the steps being repaired and to those that `cancel` goes back to, and the reply is the usual OK.
- Dropping the last size that doesn't fit ends a repair, as a `fix` would. Its edits are accepted, so that piece has to be finished again.
- A repeat of steps covers earlier rows and the notes between them, but no cast-on or other repeat. It follows its rows when steps are inserted or deleted, and takes in a step that's inserted among them. Its only row can't be deleted.
- While a row uses a stitch, only that stitch's meaning can be redefined, and its name keeps its spelling. A name can't be another's once all its final digits are dropped, as `k2` would be.
- A holder belongs to one piece, takes one lot of stitches at a time, and is resumed whole. `resume` needs that holder in every size that works the row.
- A short row leaves each marker on the needle that it's on, even at the turn or the edge. A `round` straight after one doesn't turn the work back.
- `to last` passes markers, as `to end` does. A hold of 0 stitches slips none.
- Every reply that gives a piece's counts gives its sections too, apart from `finish`.
- `place`, `slip`, `remove` and `marker` can still be the names of stitches. Only the two words together mean a marker, and a stitch such as `pm` is never one.
- In a piece that has markers, a full row or round in which a size works nothing reads `k0`. Elsewhere it reads `turn`, which here would put the markers out.
- A suggestion may move the count in `before marker`, as it may that in `to last`. It never gives a count to a plain `to marker`.
- A short row can't cross the start of a round. Right and wrong sides aren't tracked.
- A row on empty needles is a mismatch, unless it makes stitches or resumes a holder. A size may work 0 stitches of a short row, and so 0 on the way back.
- Names, the first word of a command, and every word of `add size` and `drop size` ignore the case of ASCII letters.
- A line that begins with `add` or `drop`, and doesn't go on with `size`, is an unknown command.
- An erased pattern may stay in the server's files for up to a day.
- Once one connection changes a pattern, any other has to `open` it again.
- The connection closes after a wrong key, an unknown command or a line that isn't clean UTF-8 text before a pattern is open, an overlong line, a failed save, or an hour of silence.
- A pattern has at most 20 sizes, 50 pieces, 500 stitches in its dictionary, 5,000 steps and 30,000 instructions. One size of a piece has at most 100,000 live stitches, 50 holders, 20 markers at once, and 300,000 instructions with its rows repeated. A step, a stitch, a pair of brackets, or placing, slipping or removing a marker counts as one instruction, and any hold or a resume as ten.
- A line has at most 8,192 bytes and 16 levels of brackets. A name has 40 bytes (a stitch's 24), and a title or meaning has 200.
- A note has at most 200 bytes for each size. That's the note as typed, with only that size's entry left inside each pair of braces, so the braces count, and so do any spaces around the entry. A note with a bad list is refused for that, whatever its length.
- In any 24 hours, an address may start 200 patterns and add 150,000 instructions to patterns. Deleting earns none back. Beyond that, a line that would add more isn't saved and closes the connection, while other commands still work. A restart clears these counts.
- Toward those 150,000, a note counts as one instruction for each 200 bytes that it has begun, whether it was typed or grew, so an `add size` can pass the quota. Toward a pattern's own limits, it counts as one. For both, a piece in repair counts as the larger of its two versions.
