# Knitting Rows in Every Size

A TCP server that takes a knitting pattern row by row, and checks its repeats and stitch counts in all sizes at once. When a row doesn't fit, it suggests nearby counts. When a piece is finished, it prints separate instructions for each size.

    stet build
    tmp/main --listen 127.0.0.1:7070 --data data

Connect with any line-by-line client, such as netcat, and type `help`. This sends a whole sweater in nine sizes from bash:

    exec 3<> /dev/tcp/127.0.0.1/7070; cat examples/sweater.txt >&3; cat <&3

Begin a file with `strict`, as that one does. The first line that's refused then gets `BYE Line N: …`, with its number in the file, and no later line is carried out. Without it, that line gets `ERR` and the rest still run.

Every change is saved. `new` gives you a secret key, which is the only way back to the pattern. Patterns are kept in memory, and printing the largest takes a server with 512 MB. Anyone who can connect may start a pattern, and the connection isn't encrypted, so use a tunnel on a network that you don't trust.

## A dialogue
You type the lines marked `>`.

    > new S/M/L Mitt
    OK Started Mitt. To come back to it: open …
    > piece Hand
    OK Hand, 0 steps: 0 sts live.
    > cast on 36/42/44
    OK Hand, 1 step: 36/42/44 sts live.
    > round [k2, p2] to end
      2. round [k2, p2] to end
      M: starts with 42 sts, and a repeat of 4 has 42 to fill, where 40 or 44 would fit.
      pick 1: change 1 cast on 36/40/44
      pick 2: change 1 cast on 36/44/44
    REPAIR Step 2 of Hand doesn't fit. Use pick, fix, change or cancel.
    > pick 1
    OK Hand, 2 steps: 36/40/44 sts live.
    > round hold 8/10/12 as thumb, bo to end
    OK Hand, 3 steps: 0 sts live; set aside: thumb 8/10/12.
    > finish
    ERR Hand still has stitches set aside: thumb 8/10/12.
    > round resume thumb, bo to end
    OK Hand, 4 steps: 0 sts live.
    > finish
      === Mitt, size S ===
      …
      Cast on 36 sts.
      Round 1: [k2, p2] to end. (36 sts)
      Round 2: put the next 8 sts on holder thumb, bo to end. (0 sts)
      …
    OK Hand, 4 steps, finished: 0 sts live.

A reply is any number of indented lines, and then one that begins with `OK`, `REPAIR`, `ERR` (nothing changed) or `BYE` (the connection closes). Blank lines and `#` comments get no reply.

## Steps
A piece is a numbered list of steps, and each of these lines adds one. Wherever a count goes, write one number for all sizes, or one for each, as in `36/40/44`.

| Step | Meaning |
|-|-|
| `cast on 36/40/44` | Adds live stitches. |
| `row …`, `round …` | A full row, which has to use exactly the stitches available. |
| `short …` | A short row. It turns early, and the next row goes back to the edge. |
| `repeat steps 2-3 4/5/6 times` | Works those rows that many more times. |
| `note Work until {30/32.5/35} cm` | Text for the knitter. Braces hold one entry for each size, or one for all, and she sees only her own. Anything outside braces, such as `1/2 inch`, is printed as it stands. A note can have 200 bytes for each size, not counting the other sizes' entries. |

A row's instructions are separated by commas.

| Instruction | Meaning |
|-|-|
| `yo`, `k12`, `k2tog 3 times`, `ssk twice` | A stitch, once or several times. |
| `[p2, [yo, k2tog] twice] 2/2/3 times` | Repeats, which can be nested. A size with 0 leaves one out. |
| `k to end`, `[k2, p2] to last 2` | Repeats to that point, and has to come out even. |
| `hold 8/10/12 as thumb` | Sets the next stitches aside. |
| `resume thumb` | Returns them to the left needle, to be worked next. |
| `place marker` | Puts a marker on the right needle. |
| `slip marker`, `remove marker` | Moves the marker to the right needle, or takes it off. No stitch may lie before it. |
| `k to marker`, `[k2, p2] to 1/2/3 before marker` | Repeats to that point, and has to come out even. It may work nothing, and doesn't slip the marker. |
| `hold to marker as sleeve` | Sets aside the stitches before the marker, and leaves the marker. |

Only the first two kinds can go inside brackets.

## Markers
Markers have no names, and "the marker" is the first one on the left needle. They divide a size's live stitches into sections, which are shown from edge to edge in the direction that the next row goes, with ` | ` for each marker. So a raglan's increase round is written once. examples/raglan.txt is a whole one in nine sizes, and this is a yoke in three:

    > cast on 60/64/68
    > round k20/22/24, place marker, k10, place marker, k20/22/24, place marker, k10, place marker
    > round kfb, k to 1 before marker, kfb, slip marker, kfb, k to 1 before marker, kfb, slip marker, kfb, k to 1 before marker, kfb, slip marker, kfb, k to 1 before marker, kfb, slip marker
    > round k to end
    > repeat steps 3-4 9/11/13 times
      S: 40 | 30 | 40 | 30 | 0
      M: 46 | 34 | 46 | 34 | 0
      L: 52 | 38 | 52 | 38 | 0
    OK Yoke, 5 steps: 140/160/180 sts live.

- A marker is also slipped, unasked, when a loop beyond it is used or held, or a full row ends. So `k to end` passes markers, and a `yo` at a marker goes before it unless `slip marker` came first.
- A row or a short row turns the work, so the next one meets the markers in the opposite order. A round doesn't turn it.
- `cast on` and `resume` put their stitches at the tip of the left needle, before any marker there.
- When a row leaves no live stitches, the markers come off. A piece may be finished with markers on.
- A row needs a repair if it can't find or reach the marker, if one stitch or one hold would take loops from both sides of a marker, or if a size would have more than 20 at once.
- While her size has markers, a knitter's counts give the sections, as in `(30 sts: 20 | 10 | 0)`. Her instructions explain that once, above the first piece.

## Changing the sizes
`add size XL after L` and `add size XS before S` put a new size beside the one that's named. It starts with that size's numbers in every piece, and with its entries in the notes, so grade it with `change`. `drop size M` takes a size and its numbers out. A pattern has from 1 to 20 sizes.

    > cast on 36/40/44
    OK Hand, 1 step: 36/40/44 sts live.
    > add size XL after L
    OK The sizes are S/M/L/XL.
    > drop size M
    OK The sizes are S/L/XL.
    > list
      1. cast on 36/44/44
    OK That's Hand, of Hand.

Finished pieces stay finished, so a pattern that printed before prints straight afterwards. If a piece is in repair and you drop the last size that doesn't fit, the repair ends. Its edits are accepted, and as after any edit, that piece has to be finished again.

A change of sizes can move a repair to another step, or renumber its suggestions. So after one, as after `open`, `pick` and `fix` are refused until you've been shown the repair again. `status` shows it, and so does any other `REPAIR` reply.

## Other commands
| Command | Meaning |
|-|-|
| `new S/M/L TITLE`, `open KEY`, `erase KEY` | Starts, reopens or removes a pattern. |
| `add size XL after L`, `add size XS before S`, `drop size M` | Adds a size as a copy of the one that's named, or removes one. |
| `stitch cdd uses 3 makes 1 MEANING`, `stitches` | Defines a stitch, or lists them. Twelve common ones are there from the start. |
| `piece NAME`, `discard NAME` | Starts a piece or turns back to it, or removes it. |
| `change N STEP`, `insert N STEP`, `delete N` | Edits step N, and rechecks the later ones. |
| `pick N`, `fix STEP`, `cancel` | In repair mode: takes a suggestion, retypes the step that doesn't fit, or goes back to the last version that did. |
| `status`, `list` | Shows the piece's counts and sections or its mismatch, or lists its steps. |
| `finish` | Finishes the piece, and prints it for each size. |
| `print`, `print SIZE` | Prints the whole pattern, once every piece is finished. |
| `strict` | For the rest of the connection, turns an `ERR` into a `BYE` that names the line. `REPAIR` still leaves it open. |
| `help`, `quit` | Lists the commands, or ends the dialogue. |

## What's proved
The proofs cover what the server does with a line that it has understood. Understanding what you typed is only tested, and so is the text of replies and printed instructions, including their numbers, except where this list says otherwise. The proofs take each stitch's counts as given, and cover only commands that don't panic. src/by_hand.stet says what it means for steps to fit.

The first five groups are about carrying out one command on one pattern. The connection may still turn that command away, if the pattern was changed elsewhere, you haven't seen the repair that it answers, the server is full or a daily quota is spent. That it saves a change before confirming it is only tested.

**Rows**
- Nested repeats are counted exactly as if they were written out stitch by stitch.
- Every accepted full row works or sets aside exactly the stitches available, in all of the pattern's sizes and on every pass of a repeat. That stays true through any command.
- A row changes the total of live and held stitches only by what its stitches make and use.

**Markers**
- A row fits exactly when it can be worked by the rules for markers, with its repeats written out, and it leaves the markers where those rules put them.
- No stitch or hold takes loops from both sides of a marker. An instruction or a cast-on changes a section's count only by what it works, sets aside or adds there, and placing or removing a marker only splits a section or joins two.
- The end of a round leaves the sections as they were, and that of any other row reverses them. Markers come off by themselves only when no stitches are live.
- The sections that are worked out for a size are its live stitches between each marker and the next, from edge to edge. That `status` and each printed line show those of the right size and row is only tested.

**Edits**
- A new step, `change`, `insert`, `delete` and `fix` make the edit that was asked for. After `insert` or `delete`, a repeat covers the same rows, apart from the one that came or went.
- `pick N` works out the suggestions afresh, and takes the Nth. Apart from a change of sizes, a command that starts or alters the current piece's repair, or turns to a piece in repair, gets `REPAIR`. That `pick` and `fix` wait after a change of sizes or an `open`, and so make just the edit that you were shown, is only tested.
- An edit of the current piece is refused only if there's no such step, it would leave a repeat with no rows or with steps that can't be repeated, it's a plain new step during a repair, or it's over a quota. Counting for the quotas is only tested, as is the refusal of a `fix` or a `pick` with nothing to act on.
- An edit enters repair mode exactly when a step doesn't fit. The mismatch is found at the first such step, in just the sizes that are wrong there.
- A command on one piece leaves the other pieces and the stitches as they were.
- Every suggestion makes the steps fit as far as the broken one, in every size. A size that was right has just the same stitches to work. That any suggestion is found is only tested.

**Sizes**
- A new size stands just before or after the one that's named, and has that size's counts, stitch by stitch, in every piece.
- Adding or dropping a size leaves the other sizes in their order, each with its own counts. During a repair, that goes both for the edited steps and for the version that `cancel` goes back to. But if dropping a size ends the repair, the edited steps replace that version in every size.
- Neither command starts a repair or changes which piece is current. A finished piece stays finished unless its repair ends, and a pattern that printed before is still ready to print.
- Which of these commands are refused is only tested. So is what becomes of notes, including each size's lengths in braces.

**Finishing and printing**
- A piece can be finished exactly when it has steps, needs no repair, and no size has stitches set aside.
- `print` succeeds exactly when there are pieces, any size that it names exists, and every piece is finished, needs no repair, and fits in every size with nothing left aside.
- A bracketed repeat that's simplified for one size still has just that size's stitches, in order. That each knitter's instructions are made from her own size is only tested.

**Notes**
- A note is accepted only if its braces are matched and not nested, and each list has one entry or one for each size, none of them empty. That every such note is accepted unless some size has over 200 bytes of it, and that it can be retyped after a change of sizes, is only tested.
- An accepted note's text for one size has just that size's entry in place of each list, without the spaces around it, and is otherwise as typed.
- A saved note that breaks those rules is given whole, as it stands.

**Strict files**
- `strict` is never refused. Once a line after it has been refused, no later line of that connection is carried out. The `BYE`'s words and line number, that the replies arrive, and that nothing else stops a file are only tested.

**Saving and keys.** These trust Stet's store to keep what it's given.
- No change to the store can save a piece that's checked in the wrong number of sizes, has an accepted row that doesn't fit, or is finished with stitches set aside. The proof starts from an empty store, so it doesn't cover files that were written in any other way.
- Whatever a stranger opens, reads, saves, creates or erases with her keys, my pattern is left alone, and her answers and refusals don't depend on it or on whether it exists. A stranger is anyone whose keys have a different SHA-256 from mine. The key that's hashed is all that was typed, and a new one is 16 random bytes.
- That proof is about the table in src/shelf.stet. The compiler checks that a connection reaches the table only through five short functions, which are only tested. It says nothing of timing, a full disk or memory, or the daily quotas that people at one address share.
- A pattern can't gain instructions unless they're taken from a quota. Counting them, a long note as several, is only tested. So are the daily limit, and that the quota is that address's own.

## What's checked as it runs
- Every printing knits its pieces afresh, in every size, and so doesn't rely on what was saved.
- Every save checks that it replaces the very pattern that its command started from.

## What's only tested
- The counts of the twelve built-in stitches, against a list and a test knitter who knows them all.
- Reading commands and the notation, the replies' wording, that names ignore case, and that a stitch's counts can't change while a row uses it.
- That `finish` marks the piece as finished and `cancel` goes back, each leaving the accepted steps alone. That's proved of a piece, but not of the commands.
- That suggestions are found, move one count a short way, and come in a sensible order. All but the order is tried on generated pieces, with nested brackets, open repeats, short rows, holders, markers and repeats of steps.
- That `pick` and `fix` make just the edit that you were last shown, in generated dialogues on two connections.
- The printed text. The test knitter follows it stitch by stitch after generated dialogues, and has to have the sections that it gives. Each size has to match the pattern entered for that size alone, notes included. After generated changes of size, each has to be printed as the size that it came from was.
- That a generated file does the same with `strict` as without it, up to its first `ERR`, and that a generated note is refused or printed as a slow model says.
- Quotas, the limit on a search for suggestions, the memory that's reserved for a long reply, two connections to one pattern, and that a confirmed change survives a crash or a power failure.
- That generated notes are charged to the daily quota by their length however they grow, and can be retyped after each change of sizes.
- That a generated file gets the same replies with a byte order mark in front as without.
- That a browser which is sent to the port is turned away at its first line.
- That the whole server refuses a key that's nearly right, keeps keys off its disk and out of its log, and answers each of two designers as if she were alone.

## The code
| In src/ | What's there |
|-|-|
| main, talk, shelf, privacy | The listener, one connection, the saved patterns, and the proof that they stay hidden |
| protocol, dialogue, reports, reply | Requests, carrying them out, and what's said back |
| pattern, piece, renumbering, resizing, dictionary, quotas | A design, and the rules for changing it |
| notation, reading, writing, notes | Steps as data and as text, and the lists in a note |
| counting, markers, needles, knitting | Checking a repeat, its markers, a row and a piece |
| by_hand, one_size, sections, editing, commands | The terms that claims are stated in, and the proof that no stitch crosses a marker |
| repairs, slots, instructions | Suggestions, the counts that they vary, and what's printed for knitters |
