#!/usr/bin/env python3
# A technician closes their sending side after an upload. They get a clean close only if all of it
# went to the robot. This takes over a minute, so run it by hand: slow/linger.py tmp/main
import os, socket, subprocess, sys, tempfile

WINDOW = 65_536


def dial(port, name):
    link = socket.create_connection(("127.0.0.1", port), timeout=90)
    link.sendall(f"HELLO token-of-{name}-0123456789\n".encode())
    return link, link.makefile("rb")


# Reads a robot's frames up to one of this kind, answers any pings, and yields the others.
def frames_until(kind, robot, frames):
    while (words := frames.readline().decode().split())[0] != kind:
        if words[0] == "PING":
            robot.sendall(b"PONG\n")
        else:
            yield words


# Returns how much of the upload the robot got, and how the technician's connection ended.
def upload(port, size, makes_room):
    robot, frames = dial(port, "robot")
    for _ in range(2):
        list(frames_until("QUIET", robot, frames))

    tess, replies = dial(port, "tess")
    tess.sendall(b"CONNECT north/hill/a\n" + b"x" * size)
    tess.shutdown(socket.SHUT_WR)
    got = 0
    for words in frames_until("CLOSE", robot, frames):
        if words[0] == "DATA":
            got += len(frames.read(int(words[2])))
            if makes_room:
                robot.sendall(f"ACK {words[1]} {words[2]}\n".encode())

    try:
        assert replies.read() == b"OK\nCONNECTED\n"
        return got, "closed"
    except ConnectionResetError:
        return got, "reset"


with tempfile.TemporaryDirectory() as folder:
    with open(f"{folder}/tokens", "w") as tokens:
        tokens.write("north/hill/a 1 token-of-robot-0123456789\ntess 2 token-of-tess-0123456789\n")

    command = [os.path.abspath(sys.argv[1]), "--listen=127.0.0.1:0", "--tokens=tokens"]
    with subprocess.Popen(["timeout", "150", *command], cwd=folder, stdout=subprocess.PIPE) as relay:
        try:
            port = int(relay.stdout.readline().split(b":")[-1])
            assert upload(port, 70_000, makes_room=True) == (70_000, "closed")
            assert upload(port, 70_000, makes_room=False) == (WINDOW, "reset")
        finally:
            relay.terminate()
