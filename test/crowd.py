#!/usr/bin/env python3
# A crowd of technicians books one farm at the longest times, and the relay is killed. Then they all
# wait for its robot, and each gets it in turn.
import contextlib, subprocess, threading
from callers import Caller, expect, relay

NAMES = [f"technician-{number}" for number in range(400)]
START, LENGTH, LIMIT = 30 * 86_400_000, 12 * 3_600_000, 2 * 3_600_000


@contextlib.contextmanager
def crowded_relay():
    with relay(["hill"], technicians=NAMES, data="data", crashes=True, log=subprocess.DEVNULL):
        crowd = []
        for name in NAMES:
            crowd.append(Caller(name))
            assert crowd[-1].words() == ["OK"]
        yield crowd


# Tells each session how many came before it.
def play_robot():
    robot = Caller("hill")
    for count in range(len(NAMES)):
        session = expect(robot, "OPEN")[1]
        robot.send(f"DATA {session} 6\n{count:05}\nCLOSE {session}\n".encode())
    robot.rest()


with crowded_relay() as crowd:
    for caller in crowd:
        caller.send(f"BOOK north/hill {START} {LENGTH}\n".encode())
    for caller in crowd:
        assert caller.words() == ["BOOKED", str(START)]
        caller.socket.close()

with crowded_relay() as crowd:
    crowd[0].send(b"VISITS north/hill\n")
    assert crowd[0].words() == ["VISITS", str(len(NAMES))]
    visits = [(int(start), name, int(end)) for name, start, end in (crowd[0].words() for _ in NAMES)]
    assert visits == sorted(visits) and {name for _, name, _ in visits} == set(NAMES)
    assert all(START - 60_000 < start <= START and end == start + LENGTH for start, _, end in visits)

    # The relay takes up each WAIT as it sends the reply before it, which fixes their order.
    for caller in crowd:
        caller.send(f"STATUS north/hill/a\nWAIT north/hill/a {LIMIT}\n".encode())
        assert caller.words()[:2] == ["AWAY", "unseen"]

    threading.Thread(target=play_robot, daemon=True).start()
    for place, caller in enumerate(crowd):
        assert (caller.words(), caller.words()) == (["CONNECTED"], [f"{place:05}"])
