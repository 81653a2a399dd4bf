#!/usr/bin/env python3
# Technicians set many farms at once, and the relay is killed. Then each farm's robot dials, climbs to
# its own setting and stays there.
import asyncio
from callers import ask_async, relay, sign_in_async

SETTINGS = {f"farm-{interval}": interval for interval in range(100, 361)}  # All that are in range.


async def set_farm(farm, interval):
    assert await ask_async(f"SET north/{farm} {interval}") == "OK"


async def play_robot(farm, interval):
    reader, writer = await sign_in_async(farm)
    quiet, beats_at_setting = 0, 0
    while beats_at_setting < 5:
        kind, time = (await reader.readline()).split()
        if kind == b"QUIET":
            quiet = int(time)
            assert quiet <= (interval if beats_at_setting else interval * 10 // 9 + 1), (farm, quiet)
        else:
            writer.write(b"PONG\n")
            if quiet == interval and await ask_async(f"STATUS north/{farm}/a") == f"ONLINE {interval}":
                beats_at_setting += 1

    writer.close()


async def on_each_farm(act):
    with relay(SETTINGS, ["--shortest=100ms", "--longest=400ms"], data="data", crashes=True):
        await asyncio.wait_for(asyncio.gather(*(act(*pair) for pair in SETTINGS.items())), 40)


asyncio.run(on_each_farm(set_farm))
asyncio.run(on_each_farm(play_robot))
