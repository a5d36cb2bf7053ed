# Notes

## Open questions
- **May a piece be finished with live stitches on the needle?** The spec only forbids stitches that are set aside. So it may, as for grafting, and the instructions say how many remain.
- **What is a row that isn't "full"?** It's taken to be a short row, which turns before the end. The stitches available to the next row are those between the turn and the edge.
- **Should a pattern outlive its connection?** The spec doesn't say. A sweater takes hours to enter, so every change is saved, and a secret key opens the pattern again.

## Rules that must always hold
1. Every full row that was accepted uses exactly the stitches available, in every size.
2. No stitch appears or vanishes unless one of my stitches makes or uses it. What I set aside is what I get back.
3. I can't finish a piece while any size has stitches set aside.
4. When I change an earlier row, nothing is printed until all the later ones fit again.
5. A suggested repair makes the row fit in every size, and leaves alone the sizes that were right.
6. A knitter's instructions have the numbers for her size, and no others.
7. A change that the server confirmed is never lost, and nobody sees my pattern without its key.
