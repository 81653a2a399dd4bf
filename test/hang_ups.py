#!/usr/bin/env python3
# What the relay makes of a caller that hangs up. A scene's TLS has no close_notify to leave out.
import socket, struct, time
from callers import Caller, expect, relay, status, transports

CYCLE = 1000


# Returns how soon the farm's robot should be back, once the relay has missed it.
def back_in(farm, context):
    while (words := status(farm, context))[:2] == ["AWAY", "arriving"]:
        pass
    assert words[:2] == ["AWAY", "redialing"], words
    return int(words[2])


def a_robot_that_closes_is_expected_at_its_next_turn(context):
    for says_so in [True, False]:
        for last_words in [b"", b"CLOSE 1\n", b"DATA 1 100\nunfinished"]:
            robot = Caller("hill", context)
            until_turn = int(expect(robot, "WELCOME")[3])
            expect(robot, "QUIET")

            # It hangs up just after a turn, since it would be overdue if one came before the reply.
            time.sleep((until_turn + 10) / 1000)
            robot.send(last_words)
            robot.close_sending_side() if says_so else robot.socket.close()
            assert back_in("hill", context) <= CYCLE


# A reset may be the router's, and then the robot waits out its silence.
def one_that_is_reset_is_expected_later(context):
    robot = Caller("hill", context)
    expect(robot, "QUIET")
    robot.socket.setsockopt(socket.SOL_SOCKET, socket.SO_LINGER, struct.pack("ii", 1, 0))
    robot.socket.close()
    assert back_in("hill", context) > 10 * CYCLE


def a_technician_has_to_send_close_notify(context):
    robot, tess = Caller("hill", context), Caller("tess", context)
    for _ in range(2):
        expect(robot, "QUIET")

    tess.send(b"CONNECT north/hill/a\n")
    expect(robot, "OPEN")
    assert (tess.words(), tess.words()) == (["OK"], ["CONNECTED"])
    tess.socket.shutdown(socket.SHUT_WR)
    assert tess.rest() == (b"", "reset")


for context, flags in transports():
    with relay(["hill"], flags + ["--shortest=20s", "--longest=40s", "--grace=300ms", "--cycle=1s"]):
        a_robot_that_closes_is_expected_at_its_next_turn(context)
        one_that_is_reset_is_expected_later(context)

    if context:
        with relay(["hill"], flags):
            a_technician_has_to_send_close_notify(context)
