#!/usr/bin/env python3
# How an upload ends on real sockets, where a closed peer answers with a reset, and over real TLS,
# where a technician closes their sending side with an alert.
import socket, time
from callers import FRAME, WINDOW, Caller, expect, relay, transports


# Opens a session, in which the technician sends this many bytes.
def begin(context, size):
    robot, tess = Caller("hill", context), Caller("tess", context)
    while expect(robot, "QUIET")[1] != "450":  # The farm has no interval yet.
        pass

    tess.send(b"CONNECT north/hill/a\n")
    session = expect(robot, "OPEN")[1]
    assert (tess.words(), tess.words()) == (["OK"], ["CONNECTED"])
    tess.send(b"x" * size)
    return robot, tess, session


def take(robot, size):
    while size > 0:
        size -= len(robot.read(int(expect(robot, "DATA")[2])))


def a_dead_link_is_reset(context):
    robot, tess, _ = begin(context, 1000)
    tess.close_sending_side()
    assert tess.rest() == (b"", "reset")


def the_reply_comes_before_a_clean_close(context):
    robot, tess, session = begin(context, 70_000)
    tess.close_sending_side()
    take(robot, WINDOW)
    robot.send(f"ACK {session} {WINDOW}\n".encode())
    take(robot, 70_000 - WINDOW)
    reply = f"DATA {session} {FRAME}\n".encode() + b"y" * FRAME
    for _ in range(16):
        robot.send(reply)
        assert expect(robot, "ACK")[2] == str(FRAME)

    # The technician reads none of it until the relay is done with their connection.
    robot.send(f"ACK {session} {70_000 - WINDOW}\n".encode())
    expect(robot, "CLOSE")
    time.sleep(0.5)
    assert tess.rest() == (b"y" * 16 * FRAME, "closed")


def an_upload_outlasts_its_technician(context):
    robot, tess, session = begin(context, 70_000)
    tess.close_sending_side()
    take(robot, WINDOW)
    time.sleep(0.2)
    tess.socket.close()
    for _ in range(3):
        robot.send(f"DATA {session} 2\nok".encode())
        expect(robot, "ACK")
        time.sleep(0.05)

    robot.send(f"ACK {session} {WINDOW}\n".encode())
    take(robot, 70_000 - WINDOW)
    expect(robot, "PING")
    robot.send(f"PONG\nACK {session} {70_000 - WINDOW}\n".encode())
    expect(robot, "CLOSE")


# The largest of these is more than the relay has room for, so TCP holds its close back.
def whoever_leaves_the_line_sends_nothing(context):
    robot, tess, session = begin(context, 0)
    line = []
    for size in [1000, 70_000, 70_000, 300_000, 3]:
        line.append(Caller("tess", context))
        line[-1].socket.setsockopt(socket.SOL_SOCKET, socket.SO_SNDBUF, 1 << 20)
        assert line[-1].words() == ["OK"]
        line[-1].send(b"WAIT north/hill/a 20000\n" + b"x" * size)
        time.sleep(0.05)

    for caller in line[:2]:
        caller.close_sending_side()
        assert caller.rest()[0] == b""
    for caller in line[2:4]:
        caller.socket.close()

    robot.send(f"CLOSE {session}\n".encode())
    while (words := robot.words())[0] != "DATA":
        if words[0] == "PING":
            robot.send(b"PONG\n")
    assert words[2] == "3" and line[4].words() == ["CONNECTED"], words


for context, flags in transports():
    with relay(["hill"], flags + ["--shortest=500ms", "--longest=500ms", "--grace=3s"]):
        a_dead_link_is_reset(context)
        the_reply_comes_before_a_clean_close(context)
        an_upload_outlasts_its_technician(context)
        whoever_leaves_the_line_sends_nothing(context)
