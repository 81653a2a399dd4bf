#!/usr/bin/env python3
# A robot sends a download and closes, while its technician is still reading and sending. A real
# socket that has been closed answers their bytes with a reset, which discards what it still held.
import contextlib, random, time
from concurrent.futures import ThreadPoolExecutor
from callers import FRAME, WINDOW, Caller, expect, relay, transports


# Returns the robot once it has answered a ping, which gives its farm an interval.
def sign_in(farm, context):
    robot = Caller(farm, context)
    robot.socket.settimeout(None)  # Its silences may be long.
    for _ in range(2):
        expect(robot, "QUIET")
    return robot


def connect(farm, context):
    tess = Caller("tess", context)
    tess.send(f"CONNECT north/{farm}/a\n".encode())
    assert (tess.words(), tess.words()) == (["OK"], ["CONNECTED"])
    return tess


# Sends the download within its window, and closes once it has all been acknowledged.
def serve(robot, download):
    session, sent, acknowledged = expect(robot, "OPEN")[1], 0, 0
    while acknowledged < len(download):
        while (piece := download[sent : sent + FRAME]) and sent + len(piece) <= acknowledged + WINDOW:
            robot.send(f"DATA {session} {len(piece)}\n".encode() + piece)
            sent += len(piece)

        kind, *words = robot.words()
        if kind == "ACK":
            acknowledged += int(words[1])
        elif kind == "DATA":
            robot.read(int(words[1]))
        elif kind == "PING":
            robot.send(b"PONG\n")

    robot.send(f"CLOSE {session}\n".encode())
    return session


# The robot's next session begins with its own technician's bytes.
def serve_twice(robot, download):
    first = serve(robot, download)
    while (words := robot.words())[0] != "OPEN":
        if words[0] == "DATA":
            assert words[1] == first
            robot.read(int(words[2]))
        elif words[0] == "PING":
            robot.send(b"PONG\n")

    assert robot.read(int(expect(robot, "DATA")[2])) == b"next"


# Reads to the end at this many bytes a second, and sends a byte at each of these times.
def read_and_type(tess, rate, times):
    start, times = time.monotonic(), list(times)
    while tess.receive(rate // 10):
        time.sleep(max(start + len(tess.input) / rate - time.monotonic(), 0))
        if times and time.monotonic() >= start + times[0]:
            del times[0]
            tess.send(b"k")


def a_slow_reader_may_type(context, farm, size, rate, times):
    robot, download = sign_in(farm, context), random.randbytes(size)
    with ThreadPoolExecutor() as pool:
        serving = pool.submit(serve_twice, robot, download)
        tess = connect(farm, context)
        read_and_type(tess, rate, times)
        assert tess.input == download
        theo = connect(farm, context)
        theo.send(b"next")
        serving.result()


# The robot closes when the relay is stuck in a write, and she sends more than any socket holds.
def one_who_reads_last_may_paste(context, farm):
    robot, tess, size = sign_in(farm, context), Caller("tess", context), 0
    tess.send(f"CONNECT north/{farm}/a\n".encode())
    session = expect(robot, "OPEN")[1]
    robot.socket.settimeout(0.5)
    with contextlib.suppress(TimeoutError):
        while True:
            robot.send(f"DATA {session} {FRAME}\n".encode() + b"y" * FRAME)
            size += FRAME
            expect(robot, "ACK")

    robot.send(f"CLOSE {session}\n".encode())
    for _ in range(64):
        tess.send(b"k" * (1 << 20))
    assert tess.rest() == (b"OK\nCONNECTED\n" + b"y" * size, "closed")


if __name__ == "__main__":
    for context, flags in transports():
        with relay(["hill", "dale", "vale"], flags), ThreadPoolExecutor() as pool:
            long_size = 200_000 if context else 600_000  # That keeps this script well under a minute.
            for case in [
                pool.submit(a_slow_reader_may_type, context, "hill", 200_000, 20_000, [3]),
                pool.submit(a_slow_reader_may_type, context, "dale", long_size, 20_000, range(1, 60)),
                pool.submit(one_who_reads_last_may_paste, context, "vale"),
            ]:
                case.result()
