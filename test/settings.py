#!/usr/bin/env python3
# Technicians set many farms at once, and the relay is killed. Then each farm's robot dials, climbs to
# its own setting and stays there.
import asyncio, contextlib, os, subprocess

PORT = int(os.environ["PORT"])
SETTINGS = {f"farm-{interval}": interval for interval in range(100, 361)}  # All that are in range.


async def sign_in(name):
    reader, writer = await asyncio.open_connection("127.0.0.1", PORT)
    writer.write(f"HELLO token-of-{name}-0123456789\n".encode())
    assert (await reader.readline()).split()[0] in [b"OK", b"WELCOME"]
    return reader, writer


async def ask(command):
    reader, writer = await sign_in("tess")
    writer.write(f"{command}\n".encode())
    reply = await reader.readline()
    writer.close()
    return reply.decode().strip()


async def set_farm(farm, interval):
    assert await ask(f"SET north/{farm} {interval}") == "OK"


async def play_robot(farm, interval):
    reader, writer = await sign_in(farm)
    quiet, beats_at_setting = 0, 0
    while beats_at_setting < 5:
        kind, time = (await reader.readline()).split()
        if kind == b"QUIET":
            quiet = int(time)
            assert quiet <= (interval if beats_at_setting else interval * 10 // 9 + 1), (farm, quiet)
        else:
            writer.write(b"PONG\n")
            if quiet == interval and await ask(f"STATUS north/{farm}/a") == f"ONLINE {interval}":
                beats_at_setting += 1

    writer.close()


@contextlib.contextmanager
def relay():
    command = [os.environ["PROGRAM"], f"--listen=127.0.0.1:{PORT}", "--tokens=tokens"]
    with subprocess.Popen(command + ["--shortest=100ms", "--longest=400ms"], stdout=subprocess.PIPE) as process:
        try:
            process.stdout.readline()
            yield
        finally:
            process.kill()


async def on_each_farm(act):
    with relay():
        await asyncio.wait_for(asyncio.gather(*(act(*pair) for pair in SETTINGS.items())), 40)


with open("tokens", "w") as tokens:
    tokens.write("tess 2 token-of-tess-0123456789\n")
    tokens.writelines(f"north/{farm}/a 1 token-of-{farm}-0123456789\n" for farm in SETTINGS)

asyncio.run(on_each_farm(set_farm))
asyncio.run(on_each_farm(play_robot))
