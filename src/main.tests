// These tests run the real main on a simulated network, disk and clock.
import server/scenarios { run_command, write_bytes }

with scenarios

const token_file = """
  north/hill/a 1 token-of-hill-a-0123456789
  north/hill/b 1 token-of-hill-b-0123456789
  north/vale/a 1 token-of-vale-a-0123456789
  south/moor/a 1 token-of-moor-a-0123456789
  tess 2 token-of-tess-0123456789
  theo 2 token-of-theo-0123456789
  """

fn with_relay(scene: fn()) {
  scenarios.run(
    main,
    settings: ["--listen", "127.0.0.1:8090", "--tokens", "tokens"],
    files: [("tokens", token_file)],
    scene,
  )
}

// Sends text on the named connection, which stays open, and returns what arrives within 200 ms.
fn send(connection: Str, text: Str) -> Text {
  write_bytes(connection, text, 200ms).bytes().utf8_lossy()
}

// Each caller's connection is named after them.
fn sign_in(caller: Str) -> Text { send(caller, "HELLO token-of-{caller}-0123456789\n") }

test "a token says whether the caller is a robot or a technician" {
  with_relay(() => {
    expect sign_in("hill-a").starts_with("WELCOME 120000 ")
    expect sign_in("tess") == "OK\n"
  })
}

test "a stranger is turned away" {
  with_relay(() => {
    (line, answer) = each(
      ("HELLO guess\n", "ERR denied\n"),
      ("HELLO \n", "ERR denied\n"),
      ("CONNECT north/hill/a\n", "ERR bad\n"),
    )
    reply = write_bytes("stranger", line, 1s)
    expect reply.bytes() == answer.bytes
    expect reply.is_closed()
  })
}

test "the relay doesn't start if a name doesn't suit its role" {
  entry = each("hill/a 1", "north//a 1", "North/hill/a 1", "north/hill/a 2", "tess 1", "tess 3")
  scenarios.run(
    main,
    autostart: false,
    files: [("tokens", "{entry} token-0123456789abcdef\n")],
    () => {
      expect run_command("--listen 127.0.0.1:8090 --tokens tokens").exit_code == 2
    },
  )
}
