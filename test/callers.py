# Runs the built relay, and plays robots and technicians on real sockets, with or without TLS. It's
# for the scripts beside this, and those in slow/.
import asyncio, contextlib, os, shutil, signal, socket, ssl, subprocess, sys, tempfile

WINDOW, FRAME = 65_536, 16_384
port = None  # Where the running relay listens.


def token_of(name):
    return f"token-of-{name}-0123456789"


def hello(name):
    return f"HELLO {token_of(name)}\n".encode()


# It signs in as a technician, or as a farm's robot. With no name, it only connects.
class Caller:
    def __init__(self, name, context=None):
        self.socket, self.tls = socket.create_connection(("127.0.0.1", port), timeout=20), None
        self.input = b""
        if context:
            self.inbound, self.outbound = ssl.MemoryBIO(), ssl.MemoryBIO()
            self.tls = context.wrap_bio(self.inbound, self.outbound)
            self.pump(self.tls.do_handshake)
        if name:
            self.send(hello(name))

    # Runs a TLS operation, and feeds it from the socket until it's done.
    def pump(self, operation):
        while True:
            try:
                return operation()
            except ssl.SSLWantReadError:
                if self.outbound.pending:
                    self.socket.sendall(self.outbound.read())
                assert self.inbound.write(self.socket.recv(WINDOW)), "TLS was cut short"
            except ssl.SSLZeroReturnError:
                return b""

    def send(self, data):
        if self.tls:
            self.tls.write(data)
        self.socket.sendall(self.outbound.read() if self.tls else data)

    def close_sending_side(self):
        if not self.tls:
            return self.socket.shutdown(socket.SHUT_WR)
        with contextlib.suppress(ssl.SSLWantReadError):
            self.tls.unwrap()
        self.socket.sendall(self.outbound.read())

    # Returns false at a clean close.
    def receive(self, size=WINDOW):
        data = self.pump(lambda: self.tls.read(size)) if self.tls else self.socket.recv(size)
        self.input += data
        return bool(data)

    def read(self, size):
        while len(self.input) < size:
            assert self.receive()
        data, self.input = self.input[:size], self.input[size:]
        return data

    def words(self):
        while b"\n" not in self.input:
            assert self.receive()
        return self.read(self.input.index(b"\n") + 1).decode().split()

    def rest(self):
        try:
            while self.receive():
                pass
            return self.input, "closed"
        except ConnectionResetError:
            return self.input, "reset"


# Returns the robot's next frame of this kind. Only QUIET, ACK and pings may come before it.
def expect(robot, kind):
    while (words := robot.words())[0] != kind:
        assert words[0] in ["WELCOME", "QUIET", "ACK", "PING"], words
        if words[0] == "PING":
            robot.send(b"PONG\n")
    return words


# Returns the robot once it has answered a ping, which gives its farm an interval.
def bring_online(farm, context=None):
    robot = Caller(farm, context)
    robot.socket.settimeout(None)  # Its silences may be long.
    for _ in range(2):
        expect(robot, "QUIET")
    return robot


def connect(farm, context):
    tess = Caller("tess", context)
    tess.send(f"CONNECT north/{farm}/a\n".encode())
    assert (tess.words(), tess.words()) == (["OK"], ["CONNECTED"])
    return tess


def status(farm, context=None):
    tess = Caller("tess", context)
    with tess.socket:
        tess.send(f"STATUS north/{farm}/a\n".encode())
        assert tess.words() == ["OK"]
        return tess.words()


# For more callers than threads would allow, this signs in on a pair of asyncio's streams.
async def sign_in_async(name):
    reader, writer = await asyncio.open_connection("127.0.0.1", port)
    writer.write(hello(name))
    assert (await reader.readline()).split()[0] in [b"OK", b"WELCOME"]
    return reader, writer


async def ask_async(command):
    reader, writer = await sign_in_async("tess")
    writer.write(f"{command}\n".encode())
    reply = await reader.readline()
    writer.close()
    return reply.decode().strip()


# Yields what a Caller needs to reach the relay, first without TLS and then with it if that's
# possible here, along with the relay's flags.
def transports():
    yield None, []
    if shutil.which("openssl"):
        make_key = "openssl req -x509 -newkey ec -pkeyopt ec_paramgen_curve:P-256 -nodes -days 1"
        make_key += " -subj /CN=relay -keyout key.pem -out certificate.pem"
        subprocess.run(make_key.split(), check=True, capture_output=True)
        trusting = ssl.create_default_context(cafile="certificate.pem")
        trusting.check_hostname = False
        yield trusting, ["--certificate=certificate.pem", "--key=key.pem"]


def relay_command(flags, data, seconds, wanted_port=0):
    command = ["timeout", "--foreground", "--signal=KILL", str(seconds), os.environ["PROGRAM"]]
    return command + [f"--listen=127.0.0.1:{wanted_port}", "--tokens=tokens", f"--data={data}", *flags]


# Runs a relay for these technicians and these farms in the north, each of which has one robot, a. It
# has new data unless a folder is given. At the end it's shut down, or killed if it `crashes`.
@contextlib.contextmanager
def relay(farms, flags=(), seconds=60, technicians=("tess",), data=None, crashes=False, log=None):
    global port
    with open("tokens", "w") as tokens:
        tokens.writelines(f"{name} 2 {token_of(name)}\n" for name in technicians)
        tokens.writelines(f"north/{farm}/a 1 {token_of(farm)}\n" for farm in farms)

    command = relay_command(flags, data or tempfile.mkdtemp(dir="."), seconds, os.environ.get("PORT", 0))
    with subprocess.Popen(command, stdout=subprocess.PIPE, stderr=log) as process:
        try:
            port = int(process.stdout.readline().split(b":")[-1])
            yield
        finally:
            # `timeout` passes SIGTERM on, and takes SIGALRM to mean that the time is up.
            process.send_signal(signal.SIGALRM if crashes else signal.SIGTERM)


# Gives a script that's run by hand what `stet test` would: an empty folder, and the program, which is
# its argument.
@contextlib.contextmanager
def run_by_hand():
    os.environ["PROGRAM"] = os.path.abspath(sys.argv[1])
    with tempfile.TemporaryDirectory() as folder:
        os.chdir(folder)
        yield
