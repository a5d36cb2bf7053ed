# Knitting Rows in Every Size

A TCP server that takes a knitting pattern row by row, and checks its repeats and stitch counts in all sizes at once. When a row doesn't fit, it suggests nearby counts. When a piece is finished, it prints separate instructions for each size.

    stet build
    tmp/main --listen 127.0.0.1:7070 --data data

Connect with any line-by-line client, such as netcat, and type `help`. This sends a whole sweater in nine sizes from bash:

    exec 3<> /dev/tcp/127.0.0.1/7070; cat examples/sweater.txt >&3; cat <&3

Every change is saved. `new` gives you a secret key, which is the only way back to the pattern. Anyone who can connect may start a pattern, and the connection isn't encrypted, so use a tunnel on a network that you don't trust.

## A dialogue
You type the lines marked `>`.

    > new S/M/L Mitt
    OK Started Mitt. To come back to it: open …
    > piece Hand
    OK Hand, 0 steps: 0 sts live.
    > cast on 36/42/44
    OK Hand, 1 step: 36/42/44 sts live.
    > round [k2, p2] to end
      2. round [k2, p2] to end
      M: starts with 42 sts, and a repeat of 4 has 42 to fill, where 40 or 44 would fit.
      pick 1: change 1 cast on 36/40/44
      pick 2: change 1 cast on 36/44/44
    REPAIR Step 2 of Hand doesn't fit. Use pick, fix, change or cancel.
    > pick 1
    OK Hand, 2 steps: 36/40/44 sts live.
    > round hold 8/10/12 as thumb, bo to end
    OK Hand, 3 steps: 0 sts live; set aside: thumb 8/10/12.
    > finish
    ERR Hand still has stitches set aside: thumb 8/10/12.
    > round resume thumb, bo to end
    OK Hand, 4 steps: 0 sts live.
    > finish
      === Mitt, size S ===
      …
      Cast on 36 sts.
      Round 1: [k2, p2] to end. (36 sts)
      Round 2: put the next 8 sts on holder thumb, bo to end. (0 sts)
      …
    OK Hand, 4 steps, finished: 0 sts live.

A reply is any number of indented lines, and then one that begins with `OK`, `REPAIR`, `ERR` (nothing changed) or `BYE` (the connection closes). Blank lines and `#` comments get no reply.

## Steps
A piece is a numbered list of steps, and each of these lines adds one. Wherever a count goes, write one number for all sizes, or one for each, as in `36/40/44`.

| Step | Meaning |
|-|-|
| `cast on 36/40/44` | Adds live stitches. |
| `row …`, `round …` | A full row, which has to use exactly the stitches available. |
| `short …` | A short row. It turns early, and the next row goes back to the edge. |
| `repeat steps 2-3 4/5/6 times` | Works those rows that many more times. |
| `note TEXT` | Is printed as it stands. |

A row's instructions are separated by commas.

| Instruction | Meaning |
|-|-|
| `yo`, `k12`, `k2tog 3 times`, `ssk twice` | A stitch, once or several times. |
| `[p2, [yo, k2tog] twice] 2/2/3 times` | Repeats, which can be nested. A size with 0 leaves one out. |
| `k to end`, `[k2, p2] to last 2` | Repeats to that point, and has to come out even. |
| `hold 8/10/12 as thumb` | Sets the next stitches aside. |
| `resume thumb` | Returns them to the left needle, to be worked next. |

The last three kinds can't go inside brackets.

## Other commands
| Command | Meaning |
|-|-|
| `new S/M/L TITLE`, `open KEY`, `erase KEY` | Starts, reopens or removes a pattern. |
| `stitch cdd uses 3 makes 1 MEANING`, `stitches` | Defines a stitch, or lists them. Twelve common ones are there from the start. |
| `piece NAME`, `discard NAME` | Starts a piece or turns back to it, or removes it. |
| `change N STEP`, `insert N STEP`, `delete N` | Edits step N, and rechecks the later ones. |
| `pick N`, `fix STEP`, `cancel` | In repair mode: takes a suggestion, retypes the step that doesn't fit, or goes back to the last version that did. |
| `status`, `list` | Shows the piece's counts or its mismatch, or lists its steps. |
| `finish` | Finishes the piece, and prints it for each size. |
| `print`, `print SIZE` | Prints the whole pattern, once every piece is finished. |
| `help`, `quit` | Lists the commands, or ends the dialogue. |

## What's proved
These hold for any steps, once they've been read. src/by_hand.stet says what it means for them to fit.
- Nested repeats are counted exactly as if they were written out stitch by stitch.
- Every accepted full row works or sets aside exactly the stitches available, in every size and on every pass of a repeat. That stays true through any edit.
- A row changes the total of live and held stitches only by what its stitches make and use.
- An edit enters repair mode only if a step really doesn't fit.
- A piece can be finished exactly when it has steps, needs no repair, and no size has stitches set aside.
- A piece is passed for printing exactly when it's finished, needs no repair, and all its rows fit in every size with nothing left aside. That is checked afresh at every printing.

## What's only tested
- Reading the notation, the replies' wording, which edits get `ERR`, and that each command makes the edit that was asked for.
- Suggestions: that they fit, and spare the sizes that were right. One that's picked is checked like any other edit.
- The printed text. A test knitter follows it stitch by stitch after generated dialogues, and each size has to match the pattern entered for that size alone.
- Keys, quotas, two connections to one pattern, and that a confirmed change survives a crash.

## The code
| In src/ | What's there |
|-|-|
| main, talk, shelf, privacy | The listener, one connection, the saved patterns, and the proof that they stay hidden |
| protocol, dialogue, reports, reply | Requests, carrying them out, and what's said back |
| pattern, piece, renumbering, dictionary, quotas | A design, and the rules for changing it |
| notation, reading, writing | Steps as data, and as text |
| counting, needles, knitting | Checking a repeat, a row and a piece |
| by_hand, one_size, editing, commands | The terms that claims are stated in |
| repairs, slots, instructions | Suggestions, the counts that they vary, and what's printed for knitters |
