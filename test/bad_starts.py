#!/usr/bin/env python3
# A second relay with bad options, or on the first one's data, exits without ever listening.
import pathlib, subprocess
from callers import bring_online, relay, relay_command, status


def exit_code(flags, data="other-data"):
    result = subprocess.run(relay_command(flags, data, 50), capture_output=True)
    assert b"listening on" not in result.stdout + result.stderr, result
    return result.returncode


pathlib.Path("junk").write_text("This isn't PEM.\n")
with relay(["hill"], ["--grace=1m"], data="data"):
    robot = bring_online("hill")
    assert exit_code(["--shortest=2s", "--longest=1s"]) == 2
    assert exit_code(["--certificate=junk"]) == 2
    assert exit_code(["--certificate=junk", "--key=junk"]) == 2
    assert exit_code([], data="data") == 3
    assert status("hill") == ["ONLINE", "900"]
