#!/usr/bin/env python3
# Hill has 14,500 connected neighbors, and their line holds traffic back during its recheck. This
# takes two minutes and a file descriptor for each, so run it by hand: slow/large_region.py tmp/main
import asyncio, os, subprocess, sys, tempfile, time

NEIGHBORS = [f"farm-{number}" for number in range(14_500)]
line_is_up_at = 0


async def sign_in(port, name):
    reader, writer = await asyncio.open_connection("127.0.0.1", port)
    writer.write(f"HELLO token-of-{name}-0123456789\n".encode())
    return reader, writer


async def answer(writer):
    while (delay := line_is_up_at - time.monotonic()) > 0:
        await asyncio.sleep(delay)
    writer.write(b"PONG\n")


# Answers pings until the robot is told of this silence. It fails if the link ends.
async def answer_until(link, silence):
    reader, writer = link
    while (words := (await reader.readline()).split()) != [b"QUIET", silence]:
        if words[0] == b"PING":
            await answer(writer)


async def play_neighbor(port, farm):
    await answer_until(await sign_in(port, farm), None)


async def play_hill(port):
    global line_is_up_at
    link = await sign_in(port, "hill")
    await answer_until(link, b"14400")
    for _ in range(2):  # It misses a heartbeat, and dials again once the relay has hung up.
        await link[0].read()
        link[1].close()
        link = await sign_in(port, "hill")

    await answer_until(link, b"8000")
    assert (await link[0].readline()).startswith(b"PING ")
    line_is_up_at = time.monotonic() + 4
    await answer(link[1])
    await answer_until(link, b"14400")
    for _ in range(2):
        assert (await link[0].readline()).startswith(b"PING ")
        await answer(link[1])

    reader, writer = await sign_in(port, "tess")
    writer.write(b"STATUS north/hill/a\n")
    assert [await reader.readline() for _ in range(2)] == [b"OK\n", b"ONLINE 14400\n"]


async def play(port):
    neighbors = []
    for farm in NEIGHBORS:
        neighbors.append(asyncio.create_task(play_neighbor(port, farm)))
        await asyncio.sleep(0)

    await play_hill(port)
    assert not any(neighbor.done() for neighbor in neighbors)


with tempfile.TemporaryDirectory() as folder, tempfile.TemporaryFile() as log:
    with open(f"{folder}/tokens", "w") as tokens:
        tokens.write("tess 2 token-of-tess-0123456789\n")
        for farm in ["hill"] + NEIGHBORS:
            tokens.write(f"north/{farm}/a 1 token-of-{farm}-0123456789\n")

    command = ["timeout", "300", os.path.abspath(sys.argv[1]), "--listen=127.0.0.1:0", "--tokens=tokens"]
    command += ["--shortest=4s", "--longest=16s", "--grace=12s", "--cycle=2s"]
    with subprocess.Popen(command, cwd=folder, stdout=subprocess.PIPE, stderr=log) as relay:
        try:
            asyncio.run(play(int(relay.stdout.readline().split(b":")[-1])))
        finally:
            relay.terminate()
            log.seek(0)
            stops = [line for line in log if b"stopped" in line]
            assert not stops, stops
