"""What the scripts here share: the built server, and a designer who talks to it."""
import os
import socket
import subprocess
import time

PORT = int(os.environ["PORT"])
SIZES = "/".join(f"s{i}" for i in range(20))
slowest = {}


class Designer:
    def __init__(self, address="127.0.0.1", sizes=SIZES):
        connection = socket.create_connection(("127.0.0.1", PORT), 120, (address, 0))
        self.stream = connection.makefile("rw")
        self.stream.readline()
        self.key = self.say(f"new {sizes} Blanket")[-1].split()[-1]
        self.say("piece Panel")

    def say(self, line, expected="OK"):
        began = time.monotonic()
        print(line, file=self.stream, flush=True)
        reply = [self.stream.readline()]
        while reply[-1].startswith(" "):
            reply.append(self.stream.readline())
        assert reply[-1].startswith(expected), (line[:80], reply[-1])
        verb = line.split()[0]
        slowest[verb] = max(slowest.get(verb, 0), time.monotonic() - began)
        return reply


def run(scenario, **settings):
    """Each scenario gets a server that has just started."""
    command = [os.environ["PROGRAM"], "--listen", f"127.0.0.1:{PORT}"]
    with subprocess.Popen(command, stdout=subprocess.PIPE, env=os.environ | settings) as server:
        try:
            server.stdout.readline()
            scenario()
        finally:
            server.terminate()
    assert server.returncode == 0
    times = ", ".join(f"{verb} {seconds:.2f} s" for verb, seconds in slowest.items())
    print(f"slowest in {scenario.__name__}: {times}")
    slowest.clear()
