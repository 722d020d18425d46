#!/usr/bin/env python3
# Watches a thousand clocks on a real terminal: they settle, are scrambled, and settle again.
import fcntl
import os
import pty
import select
import struct
import subprocess
import termios
import time

ours, theirs = pty.openpty()
fcntl.ioctl(theirs, termios.TIOCSWINSZ, struct.pack("HHHH", 24, 80, 0, 0))
child = subprocess.Popen(
    [os.environ["PROGRAM"], "watch", "--clocks", "1000", "--seed", "1"],
    stdin=theirs,
    stdout=theirs,
    start_new_session=True,
    env={"TERM": "xterm-256color", "LANG": "C.UTF-8"},
)


def wait_for(text, seconds=30):
    deadline = time.monotonic() + seconds
    output = b""
    while text not in output:
        assert time.monotonic() < deadline, f"it didn't show {text}"
        if select.select([ours], [], [], 0.1)[0]:
            output += os.read(ours, 1 << 16)


try:
    wait_for(b"Settled after")
    os.write(ours, b"s")
    wait_for(b"birds may sing")
    wait_for(b"Settled after")
    os.write(ours, b"q")
    wait_for(b"\x1b[?1049l")  # The shell's screen comes back.
    assert child.wait(10) == 0
finally:
    child.kill()
