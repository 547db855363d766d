#!/usr/bin/env python3
# Pastes the longest text allowed into a real terminal, and then a longer one, to check that neither
# the terminal nor the line editor cuts a paste short.
import fcntl, os, pty, select, struct, termios, time

LINE = b"KJFK 121251Z 27015KT 1 1/2SM +RA 18/17 A2970 RMK \r"
assert len(LINE) * 20_000 == 1_000_000

pid, terminal = pty.fork()
if pid == 0:
    fcntl.ioctl(0, termios.TIOCSWINSZ, struct.pack("HHHH", 24, 80, 0, 0))
    os.execve(os.environ["PROGRAM"], ["metar"], {"TERM": "xterm", "PATH": ""})
os.set_blocking(terminal, False)


def press(keys, *expected):
    """Types the keys, and waits for each of the expected texts in turn."""
    output, deadline = b"", time.monotonic() + 60
    for text in expected:
        while text not in output:
            assert time.monotonic() < deadline, f"expected {text}, but got {output[-2000:]}"
            readable, writable, _ = select.select([terminal], [terminal] if keys else [], [], 1)
            if readable:
                output += os.read(terminal, 1 << 16)
            if writable:
                try:
                    keys = keys[os.write(terminal, keys[:4096]):]
                except BlockingIOError:
                    pass
        output = output.partition(text)[2]


def paste(text, expected):
    press(b"paste\r", b"paste>")
    press(b"\x1b[200~" + text + b"\x1b[201~.\r", expected, b"metar>")


try:
    press(b"", b"metar>")
    paste(LINE * 20_000, b"Read 20,000 reports, with 0 flagged groups.")
    paste(b"X" + LINE * 20_000, b"longer than 1,000,000 bytes")
finally:
    os.kill(pid, 9)
    os.waitpid(pid, 0)
