#!/usr/bin/env python3
# Watches a thousand clocks on a real terminal: they settle, are scrambled, and settle again.
import os
import time

from terminal import on_terminal, read_some


def wait_for(terminal, text, seconds=30):
    deadline = time.monotonic() + seconds
    output = b""
    while text not in output:
        assert time.monotonic() < deadline, f"it didn't show {text}"
        output += read_some(terminal)


command = [os.environ["PROGRAM"], "watch", "--clocks", "1000", "--seed", "1"]
with on_terminal(command, columns=80, rows=24) as (child, terminal):
    wait_for(terminal, b"Settled after")
    os.write(terminal, b"s")
    wait_for(terminal, b"birds may sing")
    wait_for(terminal, b"Settled after")
    os.write(terminal, b"q")
    wait_for(terminal, b"\x1b[?1049l")  # The shell's screen comes back.
    assert child.wait(10) == 0
