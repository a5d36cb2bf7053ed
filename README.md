# Knitting Rows in Every Size

This is a server for knitwear designers who write one pattern in many sizes. You send it the pattern row by row over TCP, and it checks the repeats and stitch counts in all sizes at once. When a row doesn't fit, it suggests nearby counts. When a piece is finished, it prints separate instructions for each size.

## Running it
Build the server and start it from this folder. It saves its patterns in `data`, and Ctrl-C stops it.

```sh
stet build
tmp/main --listen 127.0.0.1:7070 --data data
```

Once it says that it's listening, paste this into bash in a second terminal. It sends a cowl in three sizes, and asks for the instructions for size M.

```sh
exec 3<> /dev/tcp/127.0.0.1/7070
cat >&3 << 'END'
strict
new S/M/L Cowl
piece Body
cast on 96/104/112
round [k2, p2] to end
repeat step 2 39/43/47 times
note It should now measure {14/15.5/17} cm.
round bo to end
finish
print M
quit
END
tail -n 12 <&3
```

The server answers every line, and `tail` shows the end of what it said:

```
  === Cowl, size M ===
  k = knit
  p = purl
  bo = bind off (the loop that remains is the first of the next stitches)
  == Body ==
  Cast on 104 sts.
  Round 1: [k2, p2] to end. (104 sts)
  Rounds 2-44: work round 1 another 43 times. (104 sts)
  It should now measure 15.5 cm.
  Round 45: bo to end. (0 sts)
OK That's Cowl in size M.
BYE Happy knitting.
```

To work a line at a time, connect with a client such as netcat, and type `help`. To send a whole sweater in nine sizes and see every reply, run this:

```sh
exec 3<> /dev/tcp/127.0.0.1/7070; cat examples/sweater.txt >&3; cat <&3
```

Begin a file with `strict`, as these do. The first line that's refused then gets `BYE Line N: …`, with its number in the file, and no later line is carried out. Without it, that line gets `ERR` and the rest still run. End the file with a newline, since a last line that has none is ignored and gets no reply, even after `strict`.

Every change is saved. `new` gives you a secret key, which is the only way back to the pattern. Anyone who can connect may start a pattern, and the connection isn't encrypted, so use a tunnel on a network that you don't trust.

Patterns are also kept in memory. The largest pattern prints in 512 MB, but only while the server holds little else. When there's no room, the reply is `BYE The server is full.`

## A dialogue
This shows a repair, and a piece that can't be finished yet. You type the lines marked `>`, and `…` stands for what's left out.

    > new S/M/L Mitt
    OK Started Mitt. To come back to it: open …
    > piece Hand
    OK Hand, 0 steps: 0 sts live.
    > cast on 36/42/44
    OK Hand, 1 step: 36/42/44 sts live.
    > round [k2, p2] to end
      2. round [k2, p2] to end
      M: starts with 42 sts, and a repeat of 4 has 42 to fill, where 40 or 44 would fit.
      pick 1: change 1 cast on 36/40/44
      pick 2: change 1 cast on 36/44/44
    REPAIR Step 2 of Hand doesn't fit. Use pick, fix, change or cancel.
    > pick 1
    OK Hand, 2 steps: 36/40/44 sts live.
    > round hold 8/10/12 as thumb, bo to end
    OK Hand, 3 steps: 0 sts live; set aside: thumb 8/10/12.
    > finish
    ERR Hand still has stitches set aside: thumb 8/10/12.
    > round resume thumb, bo to end
    OK Hand, 4 steps: 0 sts live.
    > finish
      === Mitt, size S ===
      …
      Cast on 36 sts.
      Round 1: [k2, p2] to end. (36 sts)
      Round 2: put the next 8 sts on holder thumb, bo to end. (0 sts)
      …
    OK Hand, 4 steps, finished: 0 sts live.

A reply is any number of indented lines, and then one that begins with `OK`, `REPAIR`, `ERR` (nothing changed) or `BYE` (the connection closes). Blank lines and `#` comments get no reply.

## Steps
A piece is a numbered list of steps, and each of these lines adds one. Wherever a count goes, write one number for all sizes, or one for each, as in `36/40/44`.

| Step | Meaning |
|-|-|
| `cast on 36/40/44` | Adds live stitches. |
| `row …`, `round …` | A full row, which has to use exactly the stitches available. |
| `short …` | A short row. It turns early, and the next row goes back to the edge. |
| `repeat steps 2-3 4/5/6 times` | Works those rows that many more times. |
| `note Work until {30/32.5/35} cm` | Text for the knitter. Braces hold one entry for each size, or one for all, and she sees only her own. Anything outside braces, such as `1/2 inch`, is printed as it stands. A note can have 200 bytes for each size, not counting the other sizes' entries. |

A row's instructions are separated by commas.

| Instruction | Meaning |
|-|-|
| `yo`, `k12`, `k2tog 3 times`, `ssk twice` | A stitch, once or several times. |
| `[p2, [yo, k2tog] twice] 2/2/3 times` | Repeats, which can be nested. A size with 0 leaves one out. |
| `k to end`, `[k2, p2] to last 2` | Repeats to that point, and has to come out even. |
| `hold 8/10/12 as thumb` | Sets the next stitches aside. |
| `resume thumb` | Returns them to the left needle, to be worked next. |
| `place marker` | Puts a marker on the right needle. |
| `slip marker`, `remove marker` | Moves the marker to the right needle, or takes it off. No stitch may lie before it. |
| `k to marker`, `[k2, p2] to 1/2/3 before marker` | Repeats to that point, and has to come out even. It may work nothing, and doesn't slip the marker. |
| `hold to marker as sleeve` | Sets aside the stitches before the marker, and leaves the marker. |

Only the first two kinds can go inside brackets.

## Markers
Markers have no names, and "the marker" is the first one on the left needle. They divide a size's live stitches into sections, which are shown from edge to edge in the direction that the next row goes, with ` | ` for each marker. So a raglan's increase round is written once. examples/raglan.txt is a whole one in nine sizes, and this is a yoke in three, with only the last reply shown:

    > piece Yoke
    > cast on 60/64/68
    > round k20/22/24, place marker, k10, place marker, k20/22/24, place marker, k10, place marker
    > round kfb, k to 1 before marker, kfb, slip marker, kfb, k to 1 before marker, kfb, slip marker, kfb, k to 1 before marker, kfb, slip marker, kfb, k to 1 before marker, kfb, slip marker
    > round k to end
    > repeat steps 3-4 9/11/13 times
      S: 40 | 30 | 40 | 30 | 0
      M: 46 | 34 | 46 | 34 | 0
      L: 52 | 38 | 52 | 38 | 0
    OK Yoke, 5 steps: 140/160/180 sts live.

- A marker is also slipped, unasked, when a loop beyond it is used or held, or a full row ends. So `k to end` passes markers, and a `yo` at a marker goes before it unless `slip marker` came first.
- A row or a short row turns the work, so the next one meets the markers in the opposite order. A round doesn't turn it.
- `cast on` and `resume` put their stitches at the tip of the left needle, before any marker there.
- When a row leaves no live stitches, the markers come off. A piece may be finished with markers on.
- A row needs a repair if it can't find or reach the marker, if one stitch or one hold would take loops from both sides of a marker, or if a size would have more than 20 at once.
- While her size has markers, a knitter's counts give the sections, as in `(30 sts: 20 | 10 | 0)`. Her instructions explain that once, above the first piece.

## Changing the sizes
`add size XL after L` and `add size XS before S` put a new size beside the one that's named. It starts with that size's numbers in every piece, and with its entries in the notes, so grade it with `change`. `drop size M` takes a size and its numbers out. A pattern has from 1 to 20 sizes.

    > cast on 36/40/44
    OK Hand, 1 step: 36/40/44 sts live.
    > add size XL after L
    OK The sizes are S/M/L/XL.
    > drop size M
    OK The sizes are S/L/XL.
    > list
      1. cast on 36/44/44
    OK That's Hand, of Hand.

Finished pieces stay finished, so a pattern that printed before prints straight afterwards. If a piece is in repair and you drop the last size that doesn't fit, the repair ends. Its edits are accepted, so that piece has to be finished again.

A change of sizes can move a repair to another step, or renumber its suggestions. So after one, as after `open`, `pick` and `fix` are refused until you've been shown the repair again. `status` shows it, and so does any other `REPAIR` reply.

## Other commands
| Command | Meaning |
|-|-|
| `new S/M/L TITLE`, `open KEY`, `erase KEY` | Starts, reopens or removes a pattern. |
| `add size XL after L`, `add size XS before S`, `drop size M` | Adds a size as a copy of the one that's named, or removes one. |
| `stitch cdd uses 3 makes 1 MEANING`, `stitches` | Defines a stitch, or lists them. Twelve common ones are there from the start. |
| `piece NAME`, `discard NAME` | Starts a piece or turns back to it, or removes it. |
| `change N STEP`, `insert N STEP`, `delete N` | Edits step N, and rechecks the later ones. After any edit, a piece has to be finished again. |
| `pick N`, `fix STEP`, `cancel` | In repair mode: takes a suggestion, retypes the step that doesn't fit, or goes back to the last version that did. |
| `status`, `list` | Shows the piece's counts and sections or its mismatch, or lists its steps. |
| `finish` | Finishes the piece, and prints it for each size. |
| `print`, `print SIZE` | Prints the whole pattern, once every piece is finished. |
| `strict` | For the rest of the connection, turns an `ERR` into a `BYE` that names the line. `REPAIR` still leaves it open. |
| `help`, `quit` | Lists the commands, or ends the dialogue. |

## What's proved
`stet prove --thorough` checks the proofs. They start from a line that the server has understood, take each stitch's counts as given, and cover only commands that don't panic. They're about what the server works out, and not the words that it sends. src/by_hand.stet says what it means for steps to fit.

The first five groups are about carrying out one command on one pattern. The connection may still turn that command away, if the pattern was changed elsewhere, you haven't seen the repair that it answers, the server is full or a daily quota is spent.

**Rows**
- Nested repeats are counted exactly as if they were written out stitch by stitch.
- Every accepted full row works or sets aside exactly the stitches available, in all of the pattern's sizes and on every pass of a repeat. That stays true through any command.
- A row changes the total of live and held stitches only by what its stitches make and use.

**Markers**
- A row fits exactly when it can be worked by the rules for markers, with its repeats written out, and it leaves the markers where those rules put them.
- No stitch or hold takes loops from both sides of a marker. An instruction or a cast-on changes a section's count only by what it works, sets aside or adds there, and placing or removing a marker only splits a section or joins two.
- The end of a round leaves the sections as they were, and that of any other row reverses them. Markers come off by themselves only when no stitches are live.
- The sections that are worked out for a size are its live stitches between each marker and the next, from edge to edge.

**Edits**
- A new step, `change`, `insert` and `delete` make the edit that was asked for. After `insert` or `delete`, a repeat covers the same rows, apart from the one that came or went.
- `fix` replaces the first step that doesn't fit. `pick N` works out the suggestions afresh, and takes the Nth.
- Apart from a change of sizes, a command that starts or alters the current piece's repair, or turns to a piece in repair, gets `REPAIR`.
- Once it's known which edit of the current piece you mean, it's refused only if there's no such step, it would leave a repeat with no rows or with steps that can't be repeated, it's a plain new step during a repair, or the check of the pattern's limits turns it down.
- An edit enters repair mode exactly when a step doesn't fit. The mismatch is found at the first such step, in just the sizes that are wrong there.
- A command on one piece leaves the other pieces and the stitches as they were.
- Any suggestion that's made has the steps fit as far as the broken one, in every size. A size that was right has just the same stitches to work.

**Sizes**
- When a size is added, it stands just before or after the one that's named, and has that size's counts, stitch by stitch, in every piece.
- Adding or dropping a size leaves the other sizes in their order, each with its own stitch counts. During a repair, that goes both for the edited steps and for the version that `cancel` goes back to. But if dropping a size ends the repair, the edited steps replace that version in every size.
- Neither command starts a repair or changes which piece is current. A finished piece stays finished unless its repair ends, and a pattern that printed before is still ready to print.

**Finishing and printing**
- `finish` succeeds exactly when the piece has steps, needs no repair, and has no stitches set aside in any size.
- `print` succeeds exactly when there are pieces, any size that it names exists, and every piece is finished, needs no repair, and fits in every size with nothing left aside.
- A bracketed repeat that's simplified for one size still has just that size's stitches, in order.

**Notes**
- A note is accepted only if its braces are matched and not nested, and each list has one entry or one for each size, none of them empty.
- The text that's worked out for one size from an accepted note has just that size's entry in place of each list, without the spaces around it, and is otherwise as typed. From an old saved note that breaks those rules, it's the whole note.

**Strict files**
- `strict` is never refused. Once a line after it has been refused, no later line of that connection is carried out.

**Saving and keys.** These trust Stet's store to keep what it's given.
- No change to the store can save a piece that's checked in the wrong number of sizes, has an accepted row that doesn't fit, or is finished with stitches set aside. The proof starts from an empty store, so it doesn't cover files that were written in any other way.
- In the table of saved patterns, whatever a stranger opens, reads, saves, creates or erases with her keys, my pattern is left alone, and her answers and refusals don't depend on it or on whether it exists. A stranger is anyone whose keys have a different SHA-256 from mine. This says nothing of timing, a full disk or memory, or the daily quotas that people at one address share.
- A connection reaches that table only through five short functions in src/shelf.stet. The key that it gives them is all that was typed, and a new one is 16 random bytes.
- A change that has a price in instructions isn't saved until that many have been taken from a quota.

## What's checked as it runs
- Every printing knits its pieces afresh, in every size, and so doesn't rely on what was saved.
- Every save checks that it replaces the very pattern that its command started from.

## What's only tested
`stet test --thorough --scripts` runs the tests. Many of them generate their own patterns, dialogues and files.

**What you type**
- Commands and steps are read as you meant them, and names ignore case.
- The twelve built-in stitches have the right counts, and a stitch's counts can't change while a row uses it.
- A file gets the same replies with a byte order mark in front as without.
- A browser that's sent to the port is turned away at its first line.

**What the server says**
- Replies have the right words and numbers, and `status` gives each size its own sections.
- Each knitter's instructions are made from her own size. A test knitter follows the printed text stitch by stitch, and has to have the counts and sections that it gives. Each size also has to print as it would if it were the only one, notes included.

**Repairs and finishing**
- Suggestions are found, move one count a short way, and come in a sensible order. The search for them has a limit.
- `pick` and `fix` wait after `open` or a change of sizes, and so make just the edit that you were last shown. They're refused when they have nothing to act on.
- The `finish` command marks the piece as finished, and `cancel` goes back. Both leave the accepted steps alone.

**Sizes and notes**
- `add size` and `drop size` are refused just when they should be. Afterwards, each size prints as the one that it came from did, including its entries in braces, and an old note with bad braces stays whole.
- A note with proper lists is accepted unless some size has over 200 bytes of it, and it can be retyped after any change of sizes.

**Strict files**
- A file does the same with `strict` as without it, up to its first `ERR`. The earlier replies arrive, and the `BYE` has the right words and line number.

**Limits and quotas**
- Instructions are counted correctly for a pattern's limits, and a change gets the right price, however its notes grow.
- The daily quota has the right amounts, and each address has its own.
- Enough memory is reserved for a long reply.

**Saving and keys**
- A change is saved before it's confirmed, and then survives a crash or a power failure.
- When two connections change one pattern at once, just one of them succeeds.
- The five functions in src/shelf.stet pass on what they're given. So the whole server refuses a key that's nearly right, and answers each of two designers as if she were alone.
- Keys stay off the disk and out of the log.

## The code
| In src/ | What's there |
|-|-|
| main, talk, shelf, privacy | The listener, one connection, the saved patterns, and the proof that they stay hidden |
| memory, repair_guard, daily_quota | What can hold up a command: room for it, a repair that hasn't been seen, and an address's quota |
| protocol, dialogue, reports, reply | Requests, carrying them out, and what's said back |
| pattern, piece, renumbering, resizing, dictionary, limits | A design, and the rules for changing it |
| notation, reading, writing, notes | Steps as data and as text, and the lists in a note |
| counting, markers, needles, knitting | Checking a repeat, its markers, a row and a piece |
| by_hand, one_size, sections, editing, commands | The terms that claims are stated in, and the proof that no stitch crosses a marker |
| repairs, slots, instructions | Suggestions, the counts that they vary, and what's printed for knitters |

A module's tests stand beside it, and the test knitter is in src/knitter.tests. The tests in src/main.tests and src/scenes/ run the whole server on a simulated network and disk, and the scripts in test/ run the built program. NOTES.md has the rules that must always hold, and the smaller rules and limits that this page leaves out.
