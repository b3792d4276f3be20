"""Runs the built program, $PROGRAM, on a pseudo-terminal."""
import fcntl
import os
import pty
import re
import select
import struct
import subprocess
import termios


def words(drawn):
    """Returns the text with single spaces, since a space may be drawn as a move of the cursor."""
    return " ".join(re.sub(r"\x1b\[[0-9;?]*[A-Za-z]", " ", drawn.decode(errors="ignore")).split())


class Program:
    def __init__(self, *arguments, pass_fds=()):
        self.keyboard, terminal = pty.openpty()
        fcntl.ioctl(terminal, termios.TIOCSWINSZ, struct.pack("4H", 24, 80, 0, 0))
        command = [os.environ["PROGRAM"], *arguments]
        self.process = subprocess.Popen(command, stdin=terminal, stdout=terminal, pass_fds=pass_fds)
        os.close(terminal)

    def read(self):
        if not select.select([self.keyboard], [], [], 60)[0]:
            self.process.kill()
            raise TimeoutError("the program drew nothing for a minute")
        try:
            return os.read(self.keyboard, 65536)
        except OSError:
            return b""  # On Linux, this is how a read says that the terminal was closed.

    def press(self, keys, expected):
        """Types the keys, and waits for the text to be drawn."""
        # Only changes are drawn, so Ctrl-L asks for the whole screen.
        os.write(self.keyboard, keys.encode() + b"\x0c" if keys else b"")
        drawn = b""
        while expected not in words(drawn):
            more = self.read()
            assert more, f"it ended without showing {expected!r}"
            drawn += more

    def quit(self):
        os.write(self.keyboard, b"q")
        while self.read():
            pass
        assert self.process.wait() == 0
