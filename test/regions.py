#!/usr/bin/env python3
# Some of a connection's work goes through a whole region: calling the roll, picking witnesses, letting
# them go and explaining an absence. None of it may end the connection, however large the region is.
import contextlib, threading, time
from callers import Caller, expect, relay, status

GRACE = 2


def answer_pings(robot):
    with contextlib.suppress(AssertionError, ConnectionError):  # The relay has stopped.
        expect(robot, "nothing")


def climb_to(robot, silence):
    while expect(robot, "QUIET")[1] != silence:
        pass


def recheck():
    threading.Thread(target=answer_pings, args=[Caller("dale")], daemon=True).start()
    hill = Caller("hill")
    climb_to(hill, "720")

    # A robot that dials again has lost its link, and two losses start a recheck.
    for _ in range(2):
        hill = Caller("hill")
        expect(hill, "WELCOME")

    # A test that times out is run again, before witnesses.
    climb_to(hill, "400")
    expect(hill, "PING")
    hill.socket.close()
    while (words := status("hill"))[0] == "ONLINE":
        pass
    assert words[:2] == ["AWAY", "redialing"]
    hill = Caller("hill")
    climb_to(hill, "400")

    # Its ping is late enough for a roll call. The recheck then ends, and the witnesses are let go.
    expect(hill, "PING")
    time.sleep(GRACE / 2)
    hill.send(b"PONG\n")
    climb_to(hill, "720")
    for _ in range(2):
        expect(hill, "PING")
        hill.send(b"PONG\n")
    assert status("hill") == ["ONLINE", "720"]


# The other farms never dial, which takes no file descriptors. Their names are as long as they can be.
for size in [0, 15_000, 200_000]:
    farms = ["hill", "dale"] + [f"{number:064}" for number in range(size)]
    with relay(farms, ["--shortest=100ms", "--longest=800ms", f"--grace={GRACE}s", "--cycle=1s"]):
        recheck()
    print(f"a region with {size} more farms passed")
