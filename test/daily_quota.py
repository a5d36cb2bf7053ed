#!/usr/bin/env python3
"""Uses up an address's daily quota, with rows and then with notes."""
from designers import Designer, run


def most_in_a_day():
    """One address may add 150,000 instructions, which is five of the largest patterns."""
    for _ in range(5):
        ann = Designer()
        ann.say("cast on 1")
        for instructions in [2500] * 11 + [2499]:
            ann.say("row k1" + ",k0" * (instructions - 2))
        ann.say("note One too many.", "ERR A pattern can have at most 30000 instructions.")

    # She can still work on what she has, though taking a step out doesn't earn another.
    ann.say("change 13 row k2" + ",k0" * 2497, "REPAIR")
    ann.say("pick 1")
    ann.say("delete 13")
    ann.say("finish")
    full = "BYE This address has added too many instructions today."
    ann.say("insert 2 note Breathe.", full)
    Designer().say("cast on 8", full)
    Designer("127.0.0.2").say("cast on 8")


def grown_notes_in_a_day():
    """A note that grows to 3,746 bytes counts as 19, so ten of these patterns take 142,500."""
    for number in range(11):
        ann = Designer(sizes="S/M")
        for _ in range(750):
            ann.say("note {a/" + "x" * 196 + "}")
        for size in range(18 if number < 10 else 9):
            ann.say(f"add size n{size} after M")

    ann.say("add size n9 after M", "BYE This address has added too many instructions today.")
    Designer().say(f"open {ann.key}", "OK Blanket, in sizes S/M/n8/n7/n6/n5/n4/n3/n2/n1/n0.")


run(most_in_a_day)
run(grown_notes_in_a_day)
