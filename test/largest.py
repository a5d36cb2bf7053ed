#!/usr/bin/env python3
"""Runs the largest patterns that the quotas allow, and many designers at once."""
import os
import socket
import subprocess
import time
from concurrent.futures import ThreadPoolExecutor

PORT = int(os.environ["PORT"])
SIZES = "/".join(f"s{i}" for i in range(20))
slowest = {}


class Designer:
    def __init__(self, address="127.0.0.1", sizes=SIZES):
        connection = socket.create_connection(("127.0.0.1", PORT), 120, (address, 0))
        self.stream = connection.makefile("rw")
        self.stream.readline()
        self.key = self.say(f"new {sizes} Blanket")[-1].split()[-1]
        self.say("piece Panel")

    def say(self, line, expected="OK"):
        began = time.monotonic()
        print(line, file=self.stream, flush=True)
        reply = [self.stream.readline()]
        while reply[-1].startswith(" "):
            reply.append(self.stream.readline())
        assert reply[-1].startswith(expected), (line[:80], reply[-1])
        verb = line.split()[0]
        slowest[verb] = max(slowest.get(verb, 0), time.monotonic() - began)
        return reply


def most_instructions():
    ann = Designer()
    ann.say("cast on 4094")
    longest = "row " + ",".join("kp" * 2047)
    for _ in range(7):
        ann.say(longest)
    ann.say(longest, "ERR A pattern can have at most 30000 instructions.")
    ann.say("change 1 cast on 5000", "REPAIR")
    ann.say("drop size s0")
    ann.say("add size Big after s19")
    ann.say("cancel")
    ann.say("list")
    ann.say("finish")
    ann.say(f"open {ann.key}")
    assert sum("(4094 sts)" in line for line in ann.say("print")) == 7 * 20
    ann.say(f"erase {ann.key}")


def most_repeated_rows():
    ann = Designer()
    ann.say("cast on 10")
    ann.say("row yo, k to end")
    ann.say("repeat step 2 99989 times", "OK Panel, 3 steps: 100000 sts live.")
    ann.say("row bo99960", "REPAIR")
    ann.say("pick 1", "OK Panel, 4 steps: 0 sts live.")
    ann.say("finish")


def most_markers():
    """Every row passes 20 markers, each of them deep in its own pass of a large bracket."""
    ann = Designer()
    ann.say("cast on 86016")
    ann.say("round " + "k4095, place marker, k1, " * 20 + "k to end")
    ann.say("row " + "[" * 13 + "k0," * 2500 + "k]" + "2]" * 12 + " to end")
    ann.say("repeat step 3 110 times")
    ann.say("row k to 4000 before marker, slip marker, k to end", "REPAIR")
    ann.say("cancel")
    ann.say("discard Panel")

    ann.say("piece Band")
    ann.say("cast on 100000")
    ann.say("round " + "k4000, place marker, " * 20 + "k to end")
    ann.say("round k to end")
    ann.say("repeat step 3 100000 times")
    ann.say("row k to 40 before marker, slip marker, k to end", "REPAIR")
    ann.say("cancel")
    assert sum("(100000 sts: 4000 | 4000 |" in line for line in ann.say("finish")) == 3 * 20


def longest_notes():
    """Every note grows to 19 times the length that it was typed in, and still prints and is graded."""
    ann = Designer(sizes="s0/s1")
    entry = "x" * 196
    for _ in range(5000):
        ann.say("note {" + entry + "/y}")
    ann.say("finish")
    for size in range(2, 20):
        ann.say(f"add size s{size} after s0")
    ann.say("list")
    assert ann.say("print").count(f"  {entry}\n") == 5000 * 19
    graded = "/".join(["z" * 198] * 20)
    ann.say("change 1 note {" + graded + "}")
    ann.say("change 2 note {" + graded + "z}", "ERR The note is longer than 200 bytes.")
    ann.say("drop size s0")


def small_piece(stitches):
    ann = Designer()
    ann.say(f"cast on {stitches}")
    ann.say(f"row k{stitches + 1}", "REPAIR")
    ann.say("pick 1")
    ann.say("finish", f"OK Panel, 2 steps, finished: {stitches} sts live.")


def many_at_once():
    with ThreadPoolExecutor(103) as pool:
        jobs = [pool.submit(job) for job in [most_instructions, most_repeated_rows, most_markers]]
        jobs += [pool.submit(small_piece, stitches) for stitches in range(10, 110)]
        for job in jobs:
            job.result()


def most_in_a_day():
    """One address may add 150,000 instructions, which is five of the largest patterns."""
    for _ in range(5):
        ann = Designer()
        ann.say("cast on 1")
        for instructions in [2500] * 11 + [2499]:
            ann.say("row k1" + ",k0" * (instructions - 2))
        ann.say("note One too many.", "ERR A pattern can have at most 30000 instructions.")

    # She can still work on what she has, though taking a step out doesn't earn another.
    ann.say("change 13 row k2" + ",k0" * 2497, "REPAIR")
    ann.say("pick 1")
    ann.say("delete 13")
    ann.say("finish")
    full = "BYE This address has added too many instructions today."
    ann.say("insert 2 note Breathe.", full)
    Designer().say("cast on 8", full)
    Designer("127.0.0.2").say("cast on 8")


def grown_notes_in_a_day():
    """A note that grows to 3,746 bytes counts as 19, so ten of these patterns take 142,500."""
    for number in range(11):
        ann = Designer(sizes="S/M")
        for _ in range(750):
            ann.say("note {a/" + "x" * 196 + "}")
        for size in range(18 if number < 10 else 9):
            ann.say(f"add size n{size} after M")

    ann.say("add size n9 after M", "BYE This address has added too many instructions today.")
    Designer().say(f"open {ann.key}", "OK Blanket, in sizes S/M/n8/n7/n6/n5/n4/n3/n2/n1/n0.")


def strict_file(rows_behind):
    """Closing with her lines unread would reset the connection, and lose the replies."""
    file = "strict\nnew S Scarf\npiece Panel\n" + "help\n" * 20 + "row m1z\n"
    with socket.create_connection(("127.0.0.1", PORT), 120) as connection:
        connection.sendall((file + "row k to end\n" * rows_behind).encode())
        time.sleep(3)  # She's slow to start reading.
        replies = [line for line in connection.makefile() if not line.startswith(" ")]
    assert [reply[:3] for reply in replies] == ["OK "] * 24 + ["BYE"], replies
    assert replies[-1] == "BYE Line 24: There's no stitch called m1z. Define it with stitch.\n"


def strict_files():
    with ThreadPoolExecutor(3) as pool:
        list(pool.map(strict_file, [0, 20_000, 1_000_000]))


command = [os.environ["PROGRAM"], "--listen", f"127.0.0.1:{PORT}"]
for scenario in [many_at_once, longest_notes, most_in_a_day, grown_notes_in_a_day, strict_files]:
    # README.md says that 512 MB is enough to print the largest pattern.
    limits = {"STET_MEMORY": "512M"} if scenario is longest_notes else {}
    with subprocess.Popen(command, stdout=subprocess.PIPE, env=os.environ | limits) as server:
        try:
            server.stdout.readline()
            scenario()
        finally:
            server.terminate()
    assert server.returncode == 0
print("slowest:", ", ".join(f"{verb} {seconds:.2f} s" for verb, seconds in slowest.items()))
