#!/usr/bin/env python3
# A move takes the same work in a ring of any size, in `settle` and in `watch`. This counts the built
# program's instructions under valgrind, so a busy or slow machine doesn't change the answer.
import os
import re
import shutil
import subprocess
import sys
import time

from terminal import on_terminal, read_some

# Rings of different sizes make a slightly different mix of moves. A search by halves would add more.
TOLERANCE = 1.1


def counted(arguments, only_inside=None):
    options = [f"--toggle-collect={only_inside}"] if only_inside else []
    valgrind = [shutil.which("valgrind"), "-q", "--tool=callgrind", "--callgrind-out-file=counts"]
    return valgrind + options + [os.environ["PROGRAM"]] + arguments.split()


def instructions():
    with open("counts") as counts:
        return int(re.search(r"^totals: (\d+)", counts.read(), re.MULTILINE)[1])


def number(pattern, text):
    found = re.search(pattern, text)
    return int(found[1].replace(",", "")) if found else None


def run_settle(clocks, scheduler):
    command = counted(f"settle --seed 1 --clocks {clocks} --scheduler {scheduler}")
    chart = subprocess.run(command, stdout=subprocess.PIPE, text=True, check=True, timeout=60).stdout
    return instructions(), number(r"after ([\d,]+) move", chart)


def settle_work(clocks, scheduler):
    startup, _ = run_settle(1, scheduler)
    total, moves = run_settle(clocks, scheduler)
    return (total - startup) / moves


def read_before(terminal, deadline):
    assert time.monotonic() < deadline, "watch didn't get far enough in a minute"
    return read_some(terminal)


def screen_when(terminal, is_ready):
    deadline = time.monotonic() + 60
    output = b""
    while True:
        output += read_before(terminal, deadline)

        # Only a whole screen has the last line. Ctrl-L asks for another.
        text = re.sub(r"(\x1b\[[0-9;?]*[A-Za-z]| )+", " ", output.decode(errors="replace"))
        screen, last_line, _ = text.partition("q quit")
        if last_line:
            screen = screen.rpartition("clocks with")[2]
            time.sleep(0.2)
            os.write(terminal, b"\x0c")
            if is_ready(screen):
                return screen
            output = b""


# Runs at full pace until the lone bird has made a million moves. Drawing visits every clock, so
# this counts only what's done for ticks, which make all of these moves.
def watch_work(clocks, scheduler):
    options = f"--seed 1 --clocks {clocks} --values 4000000000 --scheduler {scheduler}"
    command = counted(f"watch {options}", "app.App.advance*")
    with on_terminal(command, columns=100, rows=10) as (child, terminal):
        # With so many values, the first counter waits for the ring to settle, and then counts laps.
        start = number(r"holds (\d+)", screen_when(terminal, lambda _: True))
        lone_moves = lambda screen: (number(r"holds (\d+)", screen) - start) * clocks

        os.write(terminal, b"+" * 20)
        screen_when(terminal, lambda screen: lone_moves(screen) >= 1_000_000)
        os.write(terminal, b" ")
        screen = screen_when(terminal, lambda screen: "paused" in screen)
        os.write(terminal, b"q")
        deadline = time.monotonic() + 60
        while child.poll() is None:
            read_before(terminal, deadline)
        assert child.returncode == 0

    assert instructions() > 0, "App.advance was renamed or inlined, so nothing was counted"
    return instructions() / (number(r"Settled after ([\d,]+)", screen) + lone_moves(screen))


def expect_same_work(name, work, small, large):
    few, many = work(small), work(large)
    print(f"{name}: {few:.1f} instructions a move with {small} clocks, {many:.1f} with {large}")
    assert many <= few * TOLERANCE, "a move takes more work in a larger ring"


if not shutil.which("valgrind"):
    with open(os.environ["SKIP_FILE"], "w") as reason:
        reason.write("it needs valgrind")
    sys.exit(0)

expect_same_work("settle, random", lambda clocks: settle_work(clocks, "random"), 1000, 10_000)
expect_same_work("settle, rounds", lambda clocks: settle_work(clocks, "rounds"), 200, 2000)
expect_same_work("settle, unfair", lambda clocks: settle_work(clocks, "unfair"), 200, 2000)
expect_same_work("watch, random", lambda clocks: watch_work(clocks, "random"), 100, 10_000)
expect_same_work("watch, rounds", lambda clocks: watch_work(clocks, "rounds"), 100, 1000)
expect_same_work("watch, unfair", lambda clocks: watch_work(clocks, "unfair"), 100, 1000)
