#!/usr/bin/env python3
# A drop can hold up the frame that begins a silence, and then the router sees less of that silence
# than the relay does. Only real TCP shows that, so a packet filter on the robot plays the drop.
import ctypes, os, socket, struct, sys, time
from concurrent.futures import ThreadPoolExecutor
from callers import Caller, hello, relay, status

SO_ATTACH_FILTER, SO_DETACH_FILTER = 26, 27
REJECT_ALL = ctypes.create_string_buffer(struct.pack("HBBI", 6, 0, 0, 0))


# Sends a line, and loses what comes back for `drop` seconds. Returns a time before the drop ended.
def send(robot, line, drop):
    if drop:
        program = struct.pack("HP", 1, ctypes.addressof(REJECT_ALL))
        robot.socket.setsockopt(socket.SOL_SOCKET, SO_ATTACH_FILTER, program)

    since = time.monotonic()
    robot.send(line)
    if drop:
        time.sleep(drop)
        since = time.monotonic()
        robot.socket.setsockopt(socket.SOL_SOCKET, SO_DETACH_FILTER, 0)

    return since


def interval(farm):
    words = status(farm)
    return int(words[1]) / 1000 if words[0] == "ONLINE" else 0


# Plays a robot whose silences begin with these drops. Its interval never exceeds a silence that
# really passed, and it learns the longest all the same.
def play(farm, drops):
    robot, drops, longest = Caller(None), iter(drops), 0
    since = send(robot, hello(farm), next(drops, 0))
    while (words := robot.words()) != ["QUIET", "3600"]:
        if words[0] == "PING":
            longest = max(longest, time.monotonic() - since)
            since = send(robot, b"PONG\n", next(drops, 0))
            assert interval(farm) <= longest, (interval(farm), longest)


if sys.platform != "linux":
    with open(os.environ["SKIP_FILE"], "w") as reason:
        reason.write("packet filters need Linux")
    sys.exit()

# A drop falls on WELCOME or on the next QUIET, and ends early in the silence, late or after it.
patterns = [[0] * before + [drop] for before in [0, 1] for drop in [0.8, 1.5, 3, 4.5]]
farms = range(len(patterns))
with relay(farms, ["--shortest=2s", "--longest=4s"]), ThreadPoolExecutor(len(patterns)) as pool:
    list(pool.map(play, farms, patterns))
