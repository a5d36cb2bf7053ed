# Notes

## Open questions
None.

## Rules that must always hold
1. Every full row that was accepted uses exactly the stitches available, in every size.
2. No stitch appears or vanishes unless one of my stitches makes or uses it. What I set aside is what I get back.
3. I can't finish a piece while any size has stitches set aside.
4. When I change an earlier row, nothing is printed until all the later ones fit again.
5. A suggested repair makes the row fit in every size, and leaves alone the sizes that were right.
6. A knitter's instructions have the counts for her size and no others, and the sections that she has on her needles. Of a list in braces, she sees her own size's entry and no other, unless it's in an old note that's kept whole.
7. A change that the server confirmed is never lost, and nobody sees my pattern without its key.
8. After `strict`, nothing that I sent after a refused line is carried out.
9. No stitch crosses a marker. In every size, a section's count changes only by what I work, cast on, set aside or resume in it, or when a marker splits or joins it.
10. A new size starts with exactly the counts of the size that it was copied from, and adding or dropping a size changes no other size's counts.
11. `pick` makes only the edit that I was last shown under that number, and `fix` replaces only the step that I was last told doesn't fit.
12. However my notes grow, what I store is counted in my daily quota.
13. Adding a size never makes a note too long to retype.

## Other rules
### Rows and pieces
- A row on empty needles is a mismatch, unless it makes stitches or resumes a holder.
- A short row can't cross the start of a round. A `round` straight after one works only the stitches up to the edge, and doesn't turn the work back, since that's how a knitter gets back to the start of the round. A size may work 0 stitches of a short row, and so 0 on the way back.
- Right and wrong sides aren't tracked.
- A short row leaves each marker on the needle that it's on, even at the turn or the edge. A hold of 0 stitches slips none.
- A holder belongs to one piece, takes one lot of stitches at a time, and is resumed whole. `resume` needs that holder in every size that works the row.
- A repeat of steps covers earlier rows and the notes between them, but no cast-on or other repeat. It takes in a step that's inserted among its rows.
- A piece may be finished with live stitches, and the instructions say how many remain.
- Every reply that gives a piece's counts gives its sections too, apart from `finish`.
- A row in which a size works nothing reads `turn`. In a piece that has markers, a full row or round reads `k0` instead, since a turn would put the markers out. A hold of 0 stitches is still printed.

### Repairs
- A repair survives a lost connection. Meanwhile, `change`, `insert` and `delete` work, and so do other pieces. Adding or dropping a size gets the usual OK.
- Each connection waits to be shown a repair for itself, even if nothing needs one. `new` ends the wait, and a change of sizes that's refused doesn't start it.
- When a mismatch says how many more stitches a row needs, it counts only as far as the next `resume`.
- A suggestion moves one count by up to 50, and never to 0. That count is in the broken step, the latest repeat or the latest cast-on, with up to three suggestions for each. Later steps may then need repairs of their own. A huge row or piece may get fewer suggestions, or none.
- A suggestion never gives a count to a plain `to end` or `to marker`. If every size works an increase or a decrease just once, or brackets that have one, it never has them worked more often. Inside brackets, it never makes a count differ by size if it didn't already.

### Notes
- The entries of a list are kept as typed, and `list` shows them so. They follow the sizes as those are added and dropped, but a list of one entry stays as it is. An entry that's only spaces is empty.
- A size's 200 bytes of a note include the braces, and any spaces around its entry. A note with a bad list is refused for that, whatever its length.
- An old note, saved before braces had a meaning, is read like any other if it keeps their rules. If not, it's kept whole, even once its lists have the right number of entries, and it doesn't stop its pattern from being opened, edited or finished.

### Names
- Names, the first word of a command, and every word of `add size` and `drop size` ignore the case of ASCII letters.
- While a row uses a stitch, its meaning can be redefined, and its name keeps its spelling. A stitch's name can't be another's once all its final digits are dropped, as `k2` would be.

### Connections and saved patterns
- The connection closes after a wrong key, an unknown command or a line that isn't clean UTF-8 text before a pattern is open, an overlong line, a failed save, or an hour of silence, and when the server stops.
- A strict file's `BYE` has the words that the `ERR` would have had, and counts all of the connection's lines from 1.
- One byte order mark at the very start of a connection is ignored. Its line is still line 1, and the mark doesn't count toward that line's length. Anywhere else, it's a character like any other.
- A `new` that's refused leaves the last pattern open.
- Once one connection changes a pattern, any other has to `open` it again.
- Patterns never expire. An erased one may stay in the server's files for up to a day.

### Limits and the daily quota
- A pattern has at most 50 pieces, 500 stitches in its dictionary, 5,000 steps and 30,000 instructions. One size of a piece has at most 100,000 live stitches, 50 holders, and 300,000 instructions with its rows repeated.
- A line has at most 8,192 bytes and 16 levels of brackets. A name has 40 bytes (a stitch's 24), and a title or meaning has 200.
- In any 24 hours, an address may start 200 patterns and add 150,000 instructions to patterns. Deleting earns none back. Beyond that, a line that would add more isn't saved and closes the connection, while other commands still work. A restart clears these counts.
- A step, a stitch, a pair of brackets, or placing, slipping or removing a marker counts as one instruction, and any hold or a resume as ten. A piece in repair counts as the larger of its two versions. For the daily quota alone, a note counts as one for each 200 bytes that it has begun, whether it was typed or grew, so an `add size` can pass the quota.
