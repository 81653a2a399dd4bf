#!/usr/bin/env python3
# A crowd of technicians books one farm at the longest times, and the relay is killed. Then they all
# wait for its robot, and each gets it in turn.
import contextlib, os, socket, subprocess, threading

PORT = int(os.environ["PORT"])
NAMES = [f"technician-{number}" for number in range(400)]
START, LENGTH, LIMIT = 30 * 86_400_000, 12 * 3_600_000, 2 * 3_600_000


class Caller:
    def __init__(self, name):
        self.socket = socket.create_connection(("127.0.0.1", PORT), timeout=30)
        self.lines = self.socket.makefile("r")
        self.say(f"HELLO token-of-{name}-0123456789")
        assert self.words()[0] in ["OK", "WELCOME"]

    def say(self, line):
        self.socket.sendall(f"{line}\n".encode())

    def words(self):
        return self.lines.readline().split()

    def close(self):
        self.lines.close()
        self.socket.close()


@contextlib.contextmanager
def relay():
    command = [os.environ["PROGRAM"], f"--listen=127.0.0.1:{PORT}", "--tokens=tokens"]
    with subprocess.Popen(command, stdout=subprocess.PIPE, stderr=subprocess.DEVNULL) as process:
        try:
            process.stdout.readline()
            yield [Caller(name) for name in NAMES]
        finally:
            process.kill()


# Answers pings, and tells each session how many came before it.
def play_robot():
    robot, count = Caller("hill"), 0
    while words := robot.words():
        kind, *rest = words
        if kind == "PING":
            robot.say("PONG")
        elif kind == "OPEN":
            robot.say(f"DATA {rest[0]} 6\n{count:05}\nCLOSE {rest[0]}")
            count += 1


with open("tokens", "w") as tokens:
    tokens.write("north/hill/a 1 token-of-hill-0123456789\n")
    tokens.writelines(f"{name} 2 token-of-{name}-0123456789\n" for name in NAMES)

with relay() as crowd:
    for caller in crowd:
        caller.say(f"BOOK north/hill {START} {LENGTH}")
    for caller in crowd:
        assert caller.words() == ["BOOKED", str(START)]
        caller.close()

with relay() as crowd:
    crowd[0].say("VISITS north/hill")
    assert crowd[0].words() == ["VISITS", str(len(NAMES))]
    visits = [(int(start), name, int(end)) for name, start, end in (crowd[0].words() for _ in NAMES)]
    assert visits == sorted(visits) and {name for _, name, _ in visits} == set(NAMES)
    assert all(START - 60_000 < start <= START and end == start + LENGTH for start, _, end in visits)

    # The relay takes up each WAIT as it sends the reply before it, which fixes their order.
    for caller in crowd:
        caller.say(f"STATUS north/hill/a\nWAIT north/hill/a {LIMIT}")
        assert caller.words()[:2] == ["AWAY", "unseen"]

    threading.Thread(target=play_robot, daemon=True).start()
    for place, caller in enumerate(crowd):
        assert (caller.words(), caller.words()) == (["CONNECTED"], [f"{place:05}"])
