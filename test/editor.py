"""Runs the built program on a terminal of 80 by 24, for the other scripts."""
import fcntl, os, pty, re, select, struct, subprocess, termios, time


class Editor:
    def __init__(self, folder):
        self.output = bytearray()
        self.terminal, inner = pty.openpty()
        fcntl.ioctl(inner, termios.TIOCSWINSZ, struct.pack("HHHH", 24, 80, 0, 0))
        command, env = [os.environ["PROGRAM"], folder], {**os.environ, "TERM": "xterm"}
        self.process = subprocess.Popen(command, stdin=inner, stdout=inner, env=env)

    def __enter__(self):
        return self

    def __exit__(self, *_):
        self.process.kill()

    def screen(self):
        """Only the cells that change are sent, so this replays the cursor's moves."""
        cells, row, column = {}, 1, 1
        sent = self.output.decode(errors="ignore")
        for code, char in re.findall(r"\x1b\[([0-?]*[ -/]*[@-~])|(.)", sent):
            if char:
                cells[row, column] = char
                column += 1
            elif move := re.fullmatch(r"(\d+);(\d+)H", code):
                row, column = map(int, move.groups())
        rows = ("".join(cells.get((y, x), " ") for x in range(1, 81)) for y in range(1, 25))
        return "\n".join(rows)

    def press(self, keys, expected):
        """Returns the seconds until the screen showed the text."""
        started = time.monotonic()
        os.write(self.terminal, keys.encode())
        while expected not in self.screen():
            is_ready = select.select([self.terminal], [], [], 50)[0]
            assert is_ready, f"it didn't show {expected}:\n{self.screen()}"
            self.output.extend(os.read(self.terminal, 65536))
        seconds = time.monotonic() - started
        print(f"{seconds:.2f} s until {expected!r}")
        return seconds

    def quit(self):
        os.write(self.terminal, b"q")
        assert self.process.wait(50) == 0
