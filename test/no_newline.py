#!/usr/bin/env python3
"""Ends a file with no newline. This is a script, since a scene can't close just its sending side."""
import socket

from designers import PORT, run


def replies_to(file):
    """Returns the lines after the greeting, once the server has closed the connection."""
    with socket.create_connection(("127.0.0.1", PORT), 120) as connection:
        connection.sendall(file.encode())
        connection.shutdown(socket.SHUT_WR)
        return connection.makefile().read().splitlines()[1:]


def last_line_is_ignored():
    started, *rest = replies_to("new S/M/L Vest\npiece Back\ncast on 8\nrow k2tog to end")
    assert rest == ["OK Back, 0 steps: 0 sts live.", "OK Back, 1 step: 8 sts live."], rest
    again = replies_to(f"open {started.split()[-1]}\nstatus\n")
    assert again[-1] == "OK Back, 1 step: 8 sts live.", again


run(last_line_is_ignored)
