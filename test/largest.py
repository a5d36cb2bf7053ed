#!/usr/bin/env python3
"""Runs the largest patterns that the quotas allow, and many designers at once."""
import socket
import time
from concurrent.futures import ThreadPoolExecutor

from designers import PORT, Designer, run


def most_instructions():
    ann = Designer()
    ann.say("cast on 4094")
    longest = "row " + ",".join("kp" * 2047)
    for _ in range(7):
        ann.say(longest)
    ann.say(longest, "ERR A pattern can have at most 30000 instructions.")
    ann.say("change 1 cast on 5000", "REPAIR")
    ann.say("drop size s0")
    ann.say("add size Big after s19")
    ann.say("cancel")
    ann.say("list")
    ann.say("finish")
    ann.say(f"open {ann.key}")
    assert sum("(4094 sts)" in line for line in ann.say("print")) == 7 * 20
    ann.say(f"erase {ann.key}")


def most_repeated_rows():
    ann = Designer()
    ann.say("cast on 10")
    ann.say("row yo, k to end")
    ann.say("repeat step 2 99989 times", "OK Panel, 3 steps: 100000 sts live.")
    ann.say("row bo99960", "REPAIR")
    ann.say("pick 1", "OK Panel, 4 steps: 0 sts live.")
    ann.say("finish")


def most_markers():
    """Every row passes 20 markers, each of them deep in its own pass of a large bracket."""
    ann = Designer()
    ann.say("cast on 86016")
    ann.say("round " + "k4095, place marker, k1, " * 20 + "k to end")
    ann.say("row " + "[" * 13 + "k0," * 2500 + "k]" + "2]" * 12 + " to end")
    ann.say("repeat step 3 110 times")
    ann.say("row k to 4000 before marker, slip marker, k to end", "REPAIR")
    ann.say("cancel")
    ann.say("discard Panel")

    ann.say("piece Band")
    ann.say("cast on 100000")
    ann.say("round " + "k4000, place marker, " * 20 + "k to end")
    ann.say("round k to end")
    ann.say("repeat step 3 100000 times")
    ann.say("row k to 40 before marker, slip marker, k to end", "REPAIR")
    ann.say("cancel")
    assert sum("(100000 sts: 4000 | 4000 |" in line for line in ann.say("finish")) == 3 * 20


def longest_notes():
    """Every note grows to 19 times the length that it was typed in, and still prints and is graded."""
    ann = Designer(sizes="s0/s1")
    entry = "x" * 196
    for _ in range(5000):
        ann.say("note {" + entry + "/y}")
    ann.say("finish")
    for size in range(2, 20):
        ann.say(f"add size s{size} after s0")
    ann.say("list")
    assert ann.say("print").count(f"  {entry}\n") == 5000 * 19
    graded = "/".join(["z" * 198] * 20)
    ann.say("change 1 note {" + graded + "}")
    ann.say("change 2 note {" + graded + "z}", "ERR The note is longer than 200 bytes.")
    ann.say("drop size s0")


def small_piece(stitches):
    ann = Designer()
    ann.say(f"cast on {stitches}")
    ann.say(f"row k{stitches + 1}", "REPAIR")
    ann.say("pick 1")
    ann.say("finish", f"OK Panel, 2 steps, finished: {stitches} sts live.")


def many_at_once():
    with ThreadPoolExecutor(103) as pool:
        jobs = [pool.submit(job) for job in [most_instructions, most_repeated_rows, most_markers]]
        jobs += [pool.submit(small_piece, stitches) for stitches in range(10, 110)]
        for job in jobs:
            job.result()


def strict_file(rows_behind):
    """Closing with her lines unread would reset the connection, and lose the replies."""
    file = "strict\nnew S Scarf\npiece Panel\n" + "help\n" * 20 + "row m1z\n"
    with socket.create_connection(("127.0.0.1", PORT), 120) as connection:
        connection.sendall((file + "row k to end\n" * rows_behind).encode())
        time.sleep(3)  # She's slow to start reading.
        replies = [line for line in connection.makefile() if not line.startswith(" ")]
    assert [reply[:3] for reply in replies] == ["OK "] * 24 + ["BYE"], replies
    assert replies[-1] == "BYE Line 24: There's no stitch called m1z. Define it with stitch.\n"


def strict_files():
    with ThreadPoolExecutor(3) as pool:
        list(pool.map(strict_file, [0, 20_000, 1_000_000]))


run(many_at_once)
run(longest_notes, STET_MEMORY="512M")  # README.md says that's enough to print the largest pattern.
run(strict_files)
