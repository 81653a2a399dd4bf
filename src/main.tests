// Starting the relay, and signing in to it.
import server/scenarios { run_command, start_command, write_bytes }
import ./dialogs { sign_in }
import ./relays { Flags, four_robots, unhurried, with_relay, with_tokens }

with scenarios

test "a token says whether the caller is a robot or a technician" {
  with_relay(four_robots, unhurried, () => {
    expect sign_in("hill").starts_with("WELCOME 20000 120000 ")
    expect sign_in("tess") == "OK\n"
  })
}

test "a stranger is turned away" {
  with_relay(four_robots, unhurried, () => {
    (line, answer) = each(
      ("HELLO guess\n", "ERR denied\n"),
      ("HELLO \n", "ERR denied\n"),
      ("CONNECT north/hill/a\n", "ERR bad\n"),
    )
    reply = write_bytes("stranger", line, 1s)
    expect reply.bytes() == answer.bytes
    expect reply.is_closed()
  })
}

test "the relay doesn't start if a name doesn't suit its role" {
  entry = each("hill/a 1", "north//a 1", "North/hill/a 1", "north/hill/a 2", "tess 1", "tess 3")
  with_tokens("{entry} token-0123456789abcdef\n", autostart: false, () => {
    expect run_command(Flags {}.words().join(" ")).exit_code == 2
  })
}

test "a token with no role doesn't borrow one from another token of the same name" {
  with_tokens("tess 2 token-of-tess-0123456789\ntess 0 token-of-old-0123456789\n", () => {
    expect sign_in("tess") == "OK\n"
    expect sign_in("old") == "ERR denied\n"
  })
}

test "a name may have two tokens, as while one replaces the other" {
  with_tokens("tess 2 token-of-tess-0123456789\ntess 2 token-of-old-0123456789\n", () => {
    for token in ["tess", "old"] { expect sign_in(token) == "OK\n" }
  })
}

type Owner = tess | theo | hill | vale
type Role = Int where 0 <= it <= 3
data Entry { owner: Owner, role: Role }
type Entries = List<Entry> where 1 <= it.size <= 4

fn Entry.name(self) -> Text {
  if @owner is :hill | :vale { "north/{@owner.name}/a" } else { @owner.name }
}

table first_word(owner: Owner, role: Role) -> Str {
  :hill or :vale | 1 => "WELCOME"
  :tess or :theo | 2 => "OK"
  _              | _ => "ERR"
}

test "whatever else is in the token file, a token gets just what its own line gives it" (
  entries: Entries,
) {
  var file = ""
  for line, entry in entries {
    file.add("{entry.name()} {entry.role} token-of-{line}-0123456789\n")
  }

  expected = entries.map(entry => first_word(entry.owner, entry.role))
  with_tokens(file, autostart: false, () => {
    relay = start_command(Flags {}.words().join(" "))
    if relay.wait_for_exit(1s) is some(code) {
      expect code == 2 and expected.has("ERR")
    } else {
      for line, word in expected { expect sign_in("{line}").words().first() == word }
    }
  })
}
