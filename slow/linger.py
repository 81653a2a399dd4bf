#!/usr/bin/env python3
# A technician closes their sending side after an upload. They get a clean close only if all of it
# went to the robot. This takes over a minute, so run it by hand: slow/linger.py tmp/main
import os, sys

sys.path.append(os.path.join(sys.path[0], "../test"))
from callers import WINDOW, Caller, bring_online, relay, run_by_hand


# Returns how much of the upload the robot got, and how the technician's connection ended.
def upload(size, makes_room):
    robot, tess, got = bring_online("hill"), Caller("tess"), 0
    tess.send(b"CONNECT north/hill/a\n" + b"x" * size)
    tess.close_sending_side()
    while (words := robot.words())[0] != "CLOSE":
        if words[0] == "PING":
            robot.send(b"PONG\n")
        elif words[0] == "DATA":
            got += len(robot.read(int(words[2])))
            if makes_room:
                robot.send(f"ACK {words[1]} {words[2]}\n".encode())

    replies, ending = tess.rest()
    assert replies == b"OK\nCONNECTED\n"
    return got, ending


with run_by_hand(), relay(["hill"], seconds=150):
    assert upload(70_000, makes_room=True) == (70_000, "closed")
    assert upload(70_000, makes_room=False) == (WINDOW, "reset")
