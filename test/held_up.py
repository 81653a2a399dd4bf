#!/usr/bin/env python3
# A drop can hold up the frame that begins a silence, and then the router sees less of that silence
# than the relay does. Only real TCP shows that, so a packet filter on the robot plays the drop.
import ctypes, itertools, os, socket, struct, subprocess, sys, time
from concurrent.futures import ThreadPoolExecutor

SO_ATTACH_FILTER, SO_DETACH_FILTER = 26, 27
REJECT_ALL = ctypes.create_string_buffer(struct.pack("HBBI", 6, 0, 0, 0))
PORT = int(os.environ["PORT"])


# Sends a line, and loses what comes back for `drop` seconds. Returns a time before the drop ended.
def send(link, line, drop):
    if drop:
        program = struct.pack("HP", 1, ctypes.addressof(REJECT_ALL))
        link.setsockopt(socket.SOL_SOCKET, SO_ATTACH_FILTER, program)

    since = time.monotonic()
    link.sendall(line.encode())
    if drop:
        time.sleep(drop)
        since = time.monotonic()
        link.setsockopt(socket.SOL_SOCKET, SO_DETACH_FILTER, 0)

    return since


def interval(farm):
    with socket.create_connection(("127.0.0.1", PORT), timeout=20) as tess:
        tess.sendall(f"HELLO token-of-tess-0123456789\nSTATUS north/{farm}/a\n".encode())
        replies = tess.makefile("r")
        assert replies.readline() == "OK\n"
        words = replies.readline().split()
        return int(words[1]) / 1000 if words[0] == "ONLINE" else 0


# Plays a robot whose silences begin with these drops. Its interval never exceeds a silence that
# really passed, and it learns the longest all the same.
def play(farm, drops):
    with socket.create_connection(("127.0.0.1", PORT), timeout=20) as robot:
        frames, longest = robot.makefile("r"), 0
        drops = iter(drops)
        since = send(robot, f"HELLO token-of-{farm}-0123456789\n", next(drops, 0))
        while (words := frames.readline().split()) != ["QUIET", "3600"]:
            if words[0] == "PING":
                longest = max(longest, time.monotonic() - since)
                since = send(robot, "PONG\n", next(drops, 0))
                assert interval(farm) <= longest, (interval(farm), longest)


if sys.platform != "linux":
    with open(os.environ["SKIP_FILE"], "w") as reason:
        reason.write("packet filters need Linux")
    sys.exit()

# A drop falls on WELCOME or on the next QUIET, and ends early in the silence, late or after it.
patterns = [[0] * before + [drop] for before in [0, 1] for drop in [0.8, 1.5, 3, 4.5]]
with open("tokens", "w") as tokens:
    tokens.write("tess 2 token-of-tess-0123456789\n")
    for farm in range(len(patterns)):
        tokens.write(f"north/{farm}/a 1 token-of-{farm}-0123456789\n")

flags = [f"--listen=127.0.0.1:{PORT}", "--tokens=tokens", "--shortest=2s", "--longest=4s"]
command = ["timeout", "60", os.environ["PROGRAM"], *flags]
with subprocess.Popen(command, stdout=subprocess.PIPE) as relay:
    try:
        relay.stdout.readline()
        with ThreadPoolExecutor(len(patterns)) as pool:
            list(pool.map(play, itertools.count(), patterns))
    finally:
        relay.terminate()
