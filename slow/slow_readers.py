#!/usr/bin/env python3
# After a robot has closed, a technician has as long as they keep reading, and a minute otherwise.
# This takes five minutes, so run it by hand: slow/slow_readers.py tmp/main
import os, sys, time
from concurrent.futures import ThreadPoolExecutor

sys.path.append(os.path.join(sys.path[0], "../test"))
from callers import bring_online, connect, relay, run_by_hand, transports
from downloading import download_while_typing, serve


# Returns how long after the robot's close the relay goes on taking her bytes.
def time_held(context, farm, reads):
    robot = bring_online(farm, context)
    with ThreadPoolExecutor() as pool:
        serving = pool.submit(serve, robot, b"y" * 200_000)
        tess = connect(farm, context)
        serving.result()

    since = time.monotonic()
    assert not reads or tess.rest() == (b"y" * 200_000, "closed")
    try:
        while True:
            tess.send(b"k")
            time.sleep(0.5)
    except ConnectionError:
        return time.monotonic() - since


with run_by_hand():
    for context, flags in transports():
        with relay(["hill", "dale", "vale"], flags, 300), ThreadPoolExecutor() as pool:
            # Linux may grow her buffer until it holds over a minute's reading, so its size is fixed.
            reading = pool.submit(download_while_typing, context, "hill", 600_000, 4000, range(999), 65_536)
            finished = pool.submit(time_held, context, "dale", reads=True)
            stopped = pool.submit(time_held, context, "vale", reads=False)

            # Over TLS, the listener itself then waits up to 150 seconds for bytes that are on their way.
            assert 60 < finished.result() < 75 and 60 < stopped.result() < 75 + (150 if context else 0)
            reading.result()
