#!/usr/bin/env python3
# A robot sends a download and closes, while its technician is still reading and sending. A real
# socket that has been closed answers their bytes with a reset, which discards what it still held.
import contextlib
from concurrent.futures import ThreadPoolExecutor
from callers import FRAME, Caller, bring_online, expect, relay, transports
from downloading import download_while_typing


# The robot closes when the relay is stuck in a write, and she sends more than any socket holds.
def one_who_reads_last_may_paste(context, farm):
    robot, tess, size = bring_online(farm, context), Caller("tess", context), 0
    tess.send(f"CONNECT north/{farm}/a\n".encode())
    session = expect(robot, "OPEN")[1]
    robot.socket.settimeout(0.5)
    with contextlib.suppress(TimeoutError):
        while True:
            robot.send(f"DATA {session} {FRAME}\n".encode() + b"y" * FRAME)
            size += FRAME
            expect(robot, "ACK")

    robot.send(f"CLOSE {session}\n".encode())
    for _ in range(64):
        tess.send(b"k" * (1 << 20))
    assert tess.rest() == (b"OK\nCONNECTED\n" + b"y" * size, "closed")


for context, flags in transports():
    with relay(["hill", "dale", "vale"], flags), ThreadPoolExecutor() as pool:
        long_size = 200_000 if context else 600_000  # That keeps this script well under a minute.
        for case in [
            pool.submit(download_while_typing, context, "hill", 200_000, 20_000, [3]),
            pool.submit(download_while_typing, context, "dale", long_size, 20_000, range(1, 60)),
            pool.submit(one_who_reads_last_may_paste, context, "vale"),
        ]:
            case.result()
