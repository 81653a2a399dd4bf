#!/usr/bin/env python3
# What the relay makes of a caller that hangs up. A scene's TLS has no close_notify to leave out.
from callers import Caller, expect, relay, transports

CYCLE = 1000


# Returns how soon the farm's robot should be back, once the relay has missed it.
def back_in(farm, context):
    tess = Caller("tess", context)
    assert tess.words() == ["OK"]
    while True:
        tess.send(f"STATUS north/{farm}/a\n".encode())
        if (words := tess.words())[:2] != ["AWAY", "arriving"]:
            assert words[:2] in (["AWAY", "redialing"], ["AWAY", "outage"]), words
            return int(words[2])


def a_robot_that_closes_its_socket_is_expected_at_its_next_turn(context):
    robot = Caller("hill", context)
    expect(robot, "QUIET")
    robot.socket.close()
    assert back_in("hill", context) <= CYCLE


for context, flags in transports():
    with relay(["hill"], flags + ["--shortest=20s", "--longest=40s", "--grace=300ms", "--cycle=1s"]):
        a_robot_that_closes_its_socket_is_expected_at_its_next_turn(context)
