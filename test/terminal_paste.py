#!/usr/bin/env python3
# Pastes the longest text allowed into a real terminal, and then a longer one, to check that neither
# the terminal nor the line editor cuts a paste short. Then does the same for long lines, at a
# terminal with no editor. A paste as keys checks that the terminal doesn't change a line end.
import contextlib, fcntl, os, pty, select, struct, termios, time

LINE = b"KJFK 121251Z 27015KT 1 1/2SM +RA 18/17 A2970 RMK \r"
assert len(LINE) * 20_000 == 1_000_000


@contextlib.contextmanager
def program_at(kind):
    """Runs the program at this kind of terminal, for `press` to type at."""
    global terminal
    pid, terminal = pty.fork()
    if pid == 0:
        fcntl.ioctl(0, termios.TIOCSWINSZ, struct.pack("HHHH", 24, 80, 0, 0))
        os.execve(os.environ["PROGRAM"], ["metar"], {"TERM": kind, "PATH": ""})
    os.set_blocking(terminal, False)
    try:
        yield
    finally:
        os.kill(pid, 9)
        os.waitpid(pid, 0)
        os.close(terminal)


def press(keys, *expected):
    """Types the keys, and waits for each of the expected texts in turn. Returns what came just
    before the last."""
    output, deadline = b"", time.monotonic() + 60
    for text in expected:
        while text not in output:
            assert time.monotonic() < deadline, f"expected {text}, but got {output[-2000:]}"
            readable, writable, _ = select.select([terminal], [terminal] if keys else [], [], 1)
            if readable:
                output = output[-4096:] + os.read(terminal, 1 << 16)
            if writable:
                try:
                    keys = keys[os.write(terminal, keys[:4096]):]
                except BlockingIOError:
                    pass
        before, _, output = output.partition(text)
    return before


def paste(text, expected):
    press(b"paste\r", b"paste>")
    press(b"\x1b[200~" + text + b"\x1b[201~.\r", expected, b"metar>")


with program_at("xterm"):
    press(b"", b"metar>")
    paste(LINE * 20_000, b"Read 20,000 reports, with 0 flagged groups.")
    paste(b"X" + LINE * 20_000, b"longer than 1,000,000 bytes")

    # Linux turns CR into LF whenever the editor lets go of the terminal.
    press(b"paste\r", b"paste>")
    wrapped = b"KDEN 071253Z 00000KT 10SM\r\n  OVC002 M06/M06\r\r\n  A3011\r\n"
    answer = press(wrapped * 2000 + b".\r", b"Read ", b" flagged")
    assert answer == b"2,000 reports, with 0", answer


def answer_to_plain_paste(text):
    """Pastes at a terminal that has no line editor, and returns the program's answer."""
    with program_at("dumb"):
        press(b"", b"Type help")
        press(b"paste\r", b"by itself")
        return press(text + b".\rhelp\r", b"read the copied text again")


# Linux keeps only the first 4,095 bytes of a line there.
answer = answer_to_plain_paste(b"BR=" * 2000 + b"\r")
assert b"so none of it was read" in answer, answer[-200:]

# A line of any length, at any place, is read to its last byte or else refused with the whole paste.
for size in [6, 1023, 1024, 4093, 4094, 4095, 4096, 4097, 8192, 100_000]:
    line = b"KJFK".ljust(size - 1) + b"#\r"
    for text in [line + LINE, LINE + line]:
        answer = answer_to_plain_paste(text)
        expected = b"Read 2 reports, with 1 flagged" if size < 4095 else b"so none of it was read"
        assert expected in answer, f"a line of {size} bytes got {answer[-100:]}"
