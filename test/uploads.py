#!/usr/bin/env python3
# How an upload ends on real sockets, where a closed peer answers with a reset, and over real TLS,
# where a technician closes their sending side with an alert.
import contextlib, os, shutil, socket, ssl, subprocess, time

PORT = int(os.environ["PORT"])
WINDOW, FRAME = 65_536, 16_384


class Caller:
    def __init__(self, name, context):
        self.socket, self.tls = socket.create_connection(("127.0.0.1", PORT), timeout=20), None
        self.input = b""
        if context:
            self.inbound, self.outbound = ssl.MemoryBIO(), ssl.MemoryBIO()
            self.tls = context.wrap_bio(self.inbound, self.outbound)
            self.pump(self.tls.do_handshake)
        self.send(f"HELLO token-of-{name}-0123456789\n".encode())

    # Runs a TLS operation, and feeds it from the socket until it's done.
    def pump(self, operation):
        while True:
            try:
                return operation()
            except ssl.SSLWantReadError:
                if self.outbound.pending:
                    self.socket.sendall(self.outbound.read())
                assert self.inbound.write(self.socket.recv(WINDOW)), "TLS was cut short"
            except ssl.SSLZeroReturnError:
                return b""

    def send(self, data):
        if self.tls:
            self.tls.write(data)
        self.socket.sendall(self.outbound.read() if self.tls else data)

    def close_sending_side(self):
        if not self.tls:
            return self.socket.shutdown(socket.SHUT_WR)
        with contextlib.suppress(ssl.SSLWantReadError):
            self.tls.unwrap()
        self.socket.sendall(self.outbound.read())

    # Returns false at a clean close.
    def receive(self):
        data = self.pump(lambda: self.tls.read(WINDOW)) if self.tls else self.socket.recv(WINDOW)
        self.input += data
        return bool(data)

    def read(self, size):
        while len(self.input) < size:
            assert self.receive()
        data, self.input = self.input[:size], self.input[size:]
        return data

    def words(self):
        while b"\n" not in self.input:
            assert self.receive()
        return self.read(self.input.index(b"\n") + 1).decode().split()

    def rest(self):
        try:
            while self.receive():
                pass
            return self.input, "closed"
        except ConnectionResetError:
            return self.input, "reset"


# Returns the robot's next frame of this kind. Only QUIET, ACK and pings may come before it.
def expect(robot, kind):
    while (words := robot.words())[0] != kind:
        assert words[0] in ["WELCOME", "QUIET", "ACK", "PING"], words
        if words[0] == "PING":
            robot.send(b"PONG\n")
    return words


# Opens a session, in which the technician sends this many bytes.
def begin(context, size):
    robot, tess = Caller("hill", context), Caller("tess", context)
    while expect(robot, "QUIET")[1] != "450":  # The farm has no interval yet.
        pass

    tess.send(b"CONNECT north/hill/a\n")
    session = expect(robot, "OPEN")[1]
    assert (tess.words(), tess.words()) == (["OK"], ["CONNECTED"])
    tess.send(b"x" * size)
    return robot, tess, session


def take(robot, size):
    while size > 0:
        size -= len(robot.read(int(expect(robot, "DATA")[2])))


def a_dead_link_is_reset(context):
    robot, tess, _ = begin(context, 1000)
    tess.close_sending_side()
    assert tess.rest() == (b"", "reset")


def the_reply_comes_before_a_clean_close(context):
    robot, tess, session = begin(context, 70_000)
    tess.close_sending_side()
    take(robot, WINDOW)
    robot.send(f"ACK {session} {WINDOW}\n".encode())
    take(robot, 70_000 - WINDOW)
    reply = f"DATA {session} {FRAME}\n".encode() + b"y" * FRAME
    for _ in range(16):
        robot.send(reply)
        assert expect(robot, "ACK")[2] == str(FRAME)

    # The technician reads none of it until the relay is done with their connection.
    robot.send(f"ACK {session} {70_000 - WINDOW}\n".encode())
    expect(robot, "CLOSE")
    time.sleep(0.5)
    assert tess.rest() == (b"y" * 16 * FRAME, "closed")


def an_upload_outlasts_its_technician(context):
    robot, tess, session = begin(context, 70_000)
    tess.close_sending_side()
    take(robot, WINDOW)
    time.sleep(0.2)
    tess.socket.close()
    for _ in range(3):
        robot.send(f"DATA {session} 2\nok".encode())
        expect(robot, "ACK")
        time.sleep(0.05)

    robot.send(f"ACK {session} {WINDOW}\n".encode())
    take(robot, 70_000 - WINDOW)
    expect(robot, "PING")
    robot.send(f"PONG\nACK {session} {70_000 - WINDOW}\n".encode())
    expect(robot, "CLOSE")


# The largest of these is more than the relay has room for, so TCP holds its close back.
def whoever_leaves_the_line_sends_nothing(context):
    robot, tess, session = begin(context, 0)
    line = []
    for size in [1000, 70_000, 70_000, 300_000, 3]:
        line.append(Caller("tess", context))
        line[-1].socket.setsockopt(socket.SOL_SOCKET, socket.SO_SNDBUF, 1 << 20)
        assert line[-1].words() == ["OK"]
        line[-1].send(b"WAIT north/hill/a 20000\n" + b"x" * size)
        time.sleep(0.05)

    for caller in line[:2]:
        caller.close_sending_side()
        assert caller.rest()[0] == b""
    for caller in line[2:4]:
        caller.socket.close()

    robot.send(f"CLOSE {session}\n".encode())
    while (words := robot.words())[0] != "DATA":
        if words[0] == "PING":
            robot.send(b"PONG\n")
    assert words[2] == "3" and line[4].words() == ["CONNECTED"], words


def run(flags, context):
    flags += [f"--listen=127.0.0.1:{PORT}", "--tokens=tokens"]
    flags += ["--shortest=500ms", "--longest=500ms", "--grace=3s"]
    command = ["timeout", "60", os.environ["PROGRAM"], *flags]
    with subprocess.Popen(command, stdout=subprocess.PIPE) as relay:
        try:
            relay.stdout.readline()
            a_dead_link_is_reset(context)
            the_reply_comes_before_a_clean_close(context)
            an_upload_outlasts_its_technician(context)
            whoever_leaves_the_line_sends_nothing(context)
        finally:
            relay.terminate()


with open("tokens", "w") as tokens:
    tokens.write("north/hill/a 1 token-of-hill-0123456789\ntess 2 token-of-tess-0123456789\n")

run([], None)
if shutil.which("openssl"):
    make_key = "openssl req -x509 -newkey ec -pkeyopt ec_paramgen_curve:P-256 -nodes -days 1"
    make_key += " -subj /CN=relay -keyout key.pem -out certificate.pem"
    subprocess.run(make_key.split(), check=True, capture_output=True)
    trusting = ssl.create_default_context(cafile="certificate.pem")
    trusting.check_hostname = False
    run(["--certificate=certificate.pem", "--key=key.pem"], trusting)
