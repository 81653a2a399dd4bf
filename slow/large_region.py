#!/usr/bin/env python3
# Hill has 14,500 connected neighbors, and their line holds traffic back during its recheck. This
# takes two minutes and a file descriptor for each, so run it by hand: slow/large_region.py tmp/main
import asyncio, os, sys, tempfile, time

sys.path.append(os.path.join(sys.path[0], "../test"))
from callers import ask_async, relay, run_by_hand, sign_in_async

NEIGHBORS = [f"farm-{number}" for number in range(14_500)]
line_is_up_at = 0


async def answer(writer):
    while (delay := line_is_up_at - time.monotonic()) > 0:
        await asyncio.sleep(delay)
    writer.write(b"PONG\n")


# Answers pings until the robot is told of this silence. It fails if the link ends.
async def answer_until(link, silence):
    reader, writer = link
    while (words := (await reader.readline()).split()) != [b"QUIET", silence]:
        if words[0] == b"PING":
            await answer(writer)


async def play_neighbor(farm):
    await answer_until(await sign_in_async(farm), None)


async def play_hill():
    global line_is_up_at
    link = await sign_in_async("hill")
    await answer_until(link, b"14400")
    for _ in range(2):  # It misses a heartbeat, and dials again once the relay has hung up.
        await link[0].read()
        link[1].close()
        link = await sign_in_async("hill")

    await answer_until(link, b"8000")
    assert (await link[0].readline()).startswith(b"PING ")
    line_is_up_at = time.monotonic() + 4
    await answer(link[1])
    await answer_until(link, b"14400")
    for _ in range(2):
        assert (await link[0].readline()).startswith(b"PING ")
        await answer(link[1])

    assert await ask_async("STATUS north/hill/a") == "ONLINE 14400"


async def play():
    neighbors = []
    for farm in NEIGHBORS:
        neighbors.append(asyncio.create_task(play_neighbor(farm)))
        await asyncio.sleep(0)

    await play_hill()
    assert not any(neighbor.done() for neighbor in neighbors)


with run_by_hand(), tempfile.TemporaryFile() as log:
    flags = ["--shortest=4s", "--longest=16s", "--grace=12s", "--cycle=2s"]
    with relay(["hill"] + NEIGHBORS, flags, 300, log=log):
        try:
            asyncio.run(play())
        finally:
            log.seek(0)
            stops = [line for line in log if b"stopped" in line]
            assert not stops, stops
