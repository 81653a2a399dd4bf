# Plays robots and technicians on real sockets, with or without TLS, for the scripts beside this.
import contextlib, os, shutil, socket, ssl, subprocess, tempfile

PORT = int(os.environ["PORT"])
WINDOW, FRAME = 65_536, 16_384


class Caller:
    def __init__(self, name, context):
        self.socket, self.tls = socket.create_connection(("127.0.0.1", PORT), timeout=20), None
        self.input = b""
        if context:
            self.inbound, self.outbound = ssl.MemoryBIO(), ssl.MemoryBIO()
            self.tls = context.wrap_bio(self.inbound, self.outbound)
            self.pump(self.tls.do_handshake)
        self.send(f"HELLO token-of-{name}-0123456789\n".encode())

    # Runs a TLS operation, and feeds it from the socket until it's done.
    def pump(self, operation):
        while True:
            try:
                return operation()
            except ssl.SSLWantReadError:
                if self.outbound.pending:
                    self.socket.sendall(self.outbound.read())
                assert self.inbound.write(self.socket.recv(WINDOW)), "TLS was cut short"
            except ssl.SSLZeroReturnError:
                return b""

    def send(self, data):
        if self.tls:
            self.tls.write(data)
        self.socket.sendall(self.outbound.read() if self.tls else data)

    def close_sending_side(self):
        if not self.tls:
            return self.socket.shutdown(socket.SHUT_WR)
        with contextlib.suppress(ssl.SSLWantReadError):
            self.tls.unwrap()
        self.socket.sendall(self.outbound.read())

    # Returns false at a clean close.
    def receive(self, size=WINDOW):
        data = self.pump(lambda: self.tls.read(size)) if self.tls else self.socket.recv(size)
        self.input += data
        return bool(data)

    def read(self, size):
        while len(self.input) < size:
            assert self.receive()
        data, self.input = self.input[:size], self.input[size:]
        return data

    def words(self):
        while b"\n" not in self.input:
            assert self.receive()
        return self.read(self.input.index(b"\n") + 1).decode().split()

    def rest(self):
        try:
            while self.receive():
                pass
            return self.input, "closed"
        except ConnectionResetError:
            return self.input, "reset"


# Returns the robot's next frame of this kind. Only QUIET, ACK and pings may come before it.
def expect(robot, kind):
    while (words := robot.words())[0] != kind:
        assert words[0] in ["WELCOME", "QUIET", "ACK", "PING"], words
        if words[0] == "PING":
            robot.send(b"PONG\n")
    return words


# Yields what a Caller needs to reach the relay, first without TLS and then with it if that's
# possible here, along with the relay's flags.
def transports():
    yield None, []
    if shutil.which("openssl"):
        make_key = "openssl req -x509 -newkey ec -pkeyopt ec_paramgen_curve:P-256 -nodes -days 1"
        make_key += " -subj /CN=relay -keyout key.pem -out certificate.pem"
        subprocess.run(make_key.split(), check=True, capture_output=True)
        trusting = ssl.create_default_context(cafile="certificate.pem")
        trusting.check_hostname = False
        yield trusting, ["--certificate=certificate.pem", "--key=key.pem"]


# Runs a new relay for tess and these farms in the north, each of which has one robot, a.
@contextlib.contextmanager
def relay(farms, flags, seconds=60):
    with open("tokens", "w") as tokens:
        tokens.write("tess 2 token-of-tess-0123456789\n")
        tokens.writelines(f"north/{farm}/a 1 token-of-{farm}-0123456789\n" for farm in farms)

    command = ["timeout", str(seconds), os.environ["PROGRAM"], f"--listen=127.0.0.1:{PORT}"]
    command += ["--tokens=tokens", f"--data={tempfile.mkdtemp(dir='.')}"]
    with subprocess.Popen(command + flags, stdout=subprocess.PIPE) as process:
        try:
            process.stdout.readline()
            yield
        finally:
            process.terminate()
