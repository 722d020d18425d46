# Runs a command on a terminal of its own, for the scripts that test `watch`.
import contextlib
import fcntl
import os
import pty
import select
import struct
import subprocess
import termios


# Yields the process and our end of its terminal, and kills the process afterwards.
@contextlib.contextmanager
def on_terminal(command, columns, rows):
    ours, theirs = pty.openpty()
    fcntl.ioctl(theirs, termios.TIOCSWINSZ, struct.pack("HHHH", rows, columns, 0, 0))
    child = subprocess.Popen(
        command,
        stdin=theirs,
        stdout=theirs,
        start_new_session=True,
        env={"TERM": "xterm-256color", "LANG": "C.UTF-8"},
    )
    try:
        yield child, ours
    finally:
        child.kill()


# Returns nothing if no output comes within a tenth of a second.
def read_some(terminal):
    return os.read(terminal, 1 << 16) if select.select([terminal], [], [], 0.1)[0] else b""
