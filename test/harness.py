"""What the scripts share: a pseudo-terminal for the built program, $PROGRAM, and some pipettes."""
import fcntl
import os
import pty
import select
import struct
import subprocess
import termios
import time

PIPETTES = {
    name: dict(name=name, smallest=smallest, largest=largest, step=step, tolerance=tolerance)
    for name, smallest, largest, step, tolerance in [
        ("P20", 0.002, 0.02, 0.001, 0.0002),
        ("P200", 0.02, 0.2, 0.001, 0.0016),
        ("P1000", 0.1, 1, 0.01, 0.006),
        ("P5000", 0.5, 5, 0.01, 0.03),
        ("Glass 10", 1, 10, 0.1, 0.05),
        ("Dispenser", 10, 100, 1, 0.3),
        ("Bulb 5", 5, 5, 5, 0.015),
        ("Narrow", 1.8, 2.4, 0.03, 0.01),
        ("Cylinder", 50, 500, 5, 2.5),
    ]
}


def pipettes(*names):
    return [PIPETTES[name] for name in names]


def open_terminal():
    """Returns the window's end and the program's end of a terminal of 80 by 24."""
    keyboard, terminal = pty.openpty()
    fcntl.ioctl(terminal, termios.TIOCSWINSZ, struct.pack("4H", 24, 80, 0, 0))
    return keyboard, terminal


def start(folder, terminal, stderr=None):
    """Starts the program as a window does, so that it gets SIGHUP if the other end is closed."""
    return subprocess.Popen(
        [os.environ["PROGRAM"], folder], stdin=terminal, stdout=terminal, stderr=stderr,
        start_new_session=True, preexec_fn=lambda: fcntl.ioctl(0, termios.TIOCSCTTY, 0))


def read_until(keyboard, is_done):
    """Takes the program's output, as a window does, until `is_done` is true of it."""
    screen, deadline = b"", time.monotonic() + 300
    while not is_done(screen):
        assert time.monotonic() < deadline, screen
        if select.select([keyboard], [], [], 0.1)[0]:
            screen += os.read(keyboard, 4096)
