# Plays both ends of a download, for downloads.py and slow/slow_readers.py.
import random, socket, time
from concurrent.futures import ThreadPoolExecutor
from callers import FRAME, WINDOW, bring_online, connect, expect


# Sends the download within its window, and closes once it has all been acknowledged.
def serve(robot, download):
    session, sent, acknowledged = expect(robot, "OPEN")[1], 0, 0
    while acknowledged < len(download):
        while (piece := download[sent : sent + FRAME]) and sent + len(piece) <= acknowledged + WINDOW:
            robot.send(f"DATA {session} {len(piece)}\n".encode() + piece)
            sent += len(piece)

        kind, *words = robot.words()
        if kind == "ACK":
            acknowledged += int(words[1])
        elif kind == "DATA":
            robot.read(int(words[1]))
        elif kind == "PING":
            robot.send(b"PONG\n")

    robot.send(f"CLOSE {session}\n".encode())
    return session


# The robot's next session begins with its own technician's bytes.
def serve_twice(robot, download):
    first = serve(robot, download)
    while (words := robot.words())[0] != "OPEN":
        if words[0] == "DATA":
            assert words[1] == first
            robot.read(int(words[2]))
        elif words[0] == "PING":
            robot.send(b"PONG\n")

    assert robot.read(int(expect(robot, "DATA")[2])) == b"next"


# Reads to the end at this many bytes a second, and sends a byte at each of these times.
def read_and_type(tess, rate, times):
    start, times = time.monotonic(), list(times)
    while tess.receive(rate // 10):
        time.sleep(max(start + len(tess.input) / rate - time.monotonic(), 0))
        if times and time.monotonic() >= start + times[0]:
            del times[0]
            tess.send(b"k")


# Expects a technician who reads and types like that to get the whole download.
def download_while_typing(context, farm, size, rate, times, receive_buffer=None):
    robot, download = bring_online(farm, context), random.randbytes(size)
    with ThreadPoolExecutor() as pool:
        serving = pool.submit(serve_twice, robot, download)
        tess = connect(farm, context)
        if receive_buffer:
            tess.socket.setsockopt(socket.SOL_SOCKET, socket.SO_RCVBUF, receive_buffer)
        read_and_type(tess, rate, times)
        assert tess.input == download
        theo = connect(farm, context)
        theo.send(b"next")
        serving.result()
