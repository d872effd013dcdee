#!/usr/bin/env python3
"""Types into the built program, PROGRAM, on a terminal of its own, and checks what it draws.

It plays one quarter through to the review in each book, with a log far longer than anyone could
type, then again with a log of offensive rebounds, and last with codes typed in a row in the break.
"""
import contextlib
import fcntl
import functools
import os
import pty
import re
import select
import struct
import subprocess
import termios
import time

REDRAW = "\x0c"
UP = "\x1b[A"
DOWN = "\x1b[B"


@contextlib.contextmanager
def playing(*options):
    """Starts game 7, and gives an `expect` for its terminal. The program has to exit with 0."""
    terminal, far_end = pty.openpty()
    fcntl.ioctl(far_end, termios.TIOCSWINSZ, struct.pack("HHHH", 24, 80, 0, 0))
    child = subprocess.Popen(
        [os.environ["PROGRAM"], "--game", "7", "--quarters", "1", *options],
        stdin=far_end, stdout=far_end, stderr=far_end,
        start_new_session=True, env={**os.environ, "TERM": "xterm"},
    )
    try:
        yield functools.partial(expect_on, terminal)
        assert child.wait(10) == 0
    finally:
        child.kill()


def expect_on(terminal, keys, text):
    """Presses the keys, and waits for the text. Spaces are ignored, as they may be cursor moves."""
    os.write(terminal, keys.encode())
    output, deadline = b"", time.monotonic() + 30
    while text.replace(" ", "").encode() not in re.sub(rb"\x1b\[[0-?]*[ -/]*[@-~]| ", b"", output):
        assert time.monotonic() < deadline, f"it didn't show {text!r}, but {output[-3000:]!r}"
        if select.select([terminal], [], [], 0.2)[0]:
            output += os.read(terminal, 65536)
        else:
            # Only what has changed is drawn, which may be just a part of the text.
            os.write(terminal, REDRAW.encode())


with playing() as expect:
    expect("", "choose a pace")

    # At the quick pace, the first shot comes by the clock.
    expect(DOWN + "\r", "A three from Varga (visitor 34)")
    expect("v34-3\rh42+2\r", "you have Baptiste (home 42) on the bench")
    for batch in range(1, 11):
        expect("h13+2\r" * 100 + REDRAW, f"Otters {2 + 200 * batch} - 0")

    expect("\t" * 30, "(1 warning)")

    # An entry that's added on the tip is tried after each entry of the next two lines.
    expect("v4+2\r", "Added v4+2")
    expect(UP + "x", "Deleted v4+2")
    expect("wx", "Otters 2000 - 0")
    expect("o", "Final score Otters 4 - 8 Falcons")
    expect("\t", "You didn't log")
    expect("q", "Game 7:")

with playing("--book", "full") as expect:
    expect("", "h13st steal")
    expect(UP + UP + "\r/", "PTS AST STL BLK TO REB PF")
    expect("\t", "A three from Varga (visitor 34)")
    for batch in range(1, 11):
        expect("h3t\rv4st\rv10-2\rh25b\rh13+2\rh12a\r" * 17 + REDRAW, f"Walsh 0 {17 * batch} 0 0 0 0-0 0")

    expect("\t" * 30, "(0 warnings)")
    expect("h14a\r", "Added h14a, but you have no teammate's basket for this assist")
    expect(UP + "x", "Deleted h14a")
    expect("o", "Game 7, full book")
    expect("/", "Silva 340 170-170")
    expect("\t", "Zhou (home 3), turnovers: you have 170, and it was 0")
    expect("q", "Game 7, full book:")

with playing() as expect:
    expect("", "choose a pace")
    expect(UP + UP + "\r", "Press Tab for the next play")
    for batch in range(1, 11):
        expect("h13-2\rh3r\r" * 50 + REDRAW, f"Zhou 0 0-0 0-0 0-0 {50 * batch}-{50 * batch} 0")

    expect("\t" * 30, "(0 warnings)")
    expect("o\t", "Zhou (home 3), offensive rebounds: you have 500, and it was 1")
    expect("q", "Game 7:")

with playing() as expect:
    expect("", "choose a pace")
    expect(UP + UP + "\r" + "\t" * 30, "(0 warnings)")

    # These keys all arrive at once, and each code still goes under the line after the last.
    expect(DOWN + "v34-3\rv34r\rv14+3\rh13+2\r", "Added h13+2")
    expect("o", "4 corrected in a break")
    expect("q", "Game 7: 4 of 25 plays credited")
