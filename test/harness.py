# What the scripts share: running the built program on a terminal, and making up word lists.
import fcntl, os, pathlib, pty, re, select, signal, struct, subprocess, termios, time

syllables = [consonant + vowel for consonant in "bcdfglmnprstvz" for vowel in "aeiou"]


def like_italian(rng, fewest_syllables=1):
    return "".join(rng.choices(syllables, k=rng.randint(fewest_syllables, 5)))


def distinct(count, make):
    found = {}
    while len(found) < count:
        found[make()] = True
    return list(found)


def italian_words(rng, count):
    return distinct(count, lambda: like_italian(rng))


# Returns the file's whole path.
def write_list(name, words):
    pathlib.Path(name).write_text("\n".join(words))
    return os.path.abspath(name)


def pasted(text):
    return f"\x1b[200~{text}\x1b[201~"


# The program on a terminal of 80 columns by 24 rows. `patience` is how many seconds it has to show
# what's expected, or to end.
class Editor:
    def __init__(self, file, *options, cwd=None, patience=50):
        self.file, self.patience, self.output = file, patience, b""
        self.terminal, child_end = pty.openpty()
        fcntl.ioctl(self.terminal, termios.TIOCSWINSZ, struct.pack("HHHH", 24, 80, 0, 0))

        # The session's leader takes the first terminal that it opens as its own.
        self.child = subprocess.Popen(
            ["sh", "-c", 'exec "$@" <>"$0" >&0 2>&0', os.ttyname(child_end)]
            + [os.environ["PROGRAM"], file, *options],
            stdin=child_end, cwd=cwd, env={**os.environ, "TERM": "xterm", "LANG": "C.UTF-8"},
            start_new_session=True,
        )
        os.close(child_end)

    def __enter__(self):
        return self

    def __exit__(self, *_):
        self.child.kill()

    def type(self, keys):
        data = keys.encode()
        while data:
            data = data[os.write(self.terminal, data):]

    # Reads the next output, and returns whether any came before the deadline.
    def read(self, deadline):
        if not select.select([self.terminal], [], [], max(deadline - time.monotonic(), 0))[0]:
            return False
        self.output += os.read(self.terminal, 1 << 16)
        return True

    def watch(self, seconds):
        deadline = time.monotonic() + seconds
        while self.read(deadline):
            pass

    def wait_until(self, is_shown, expected):
        deadline = time.monotonic() + self.patience
        while not is_shown():
            assert time.monotonic() < deadline and self.read(deadline), f"never showed {expected}"

    # Types the keys, and waits for the program to write this in answer.
    def press(self, keys, expected):
        start = len(self.output)
        self.type(keys)
        self.wait_until(lambda: expected.encode() in self.output[start:], expected)

    # Types the keys, and waits until a row has this, in any styles, whenever it was written.
    def press_until_shown(self, keys, expected):
        self.type(keys)
        self.wait_until(lambda: any(expected in row for row in self.rows()), expected)

    # A row with a border is sent whole, so the last that was sent is what's on the screen.
    def rows(self):
        sent = re.split(r"\x1b\[(\d+);1H", self.output.decode(errors="replace"))
        last = dict(zip(sent[1::2], sent[2::2]))
        return [re.sub(r"\x1b\[[\d;?]*[a-zA-Z]", "", row) for row in last.values()]

    def quit(self):
        self.type("\x11")
        assert self.child.wait(self.patience) == 0

    # The program has to end by this signal. SIGHUP stands for closing the terminal.
    def stop(self, how, unread_seconds=0):
        if how == signal.SIGHUP:
            os.close(self.terminal)
        else:
            self.child.send_signal(how)
            time.sleep(unread_seconds)
            try:
                self.watch(20)
            except OSError:
                pass  # The program has ended.
        assert self.child.wait(20) == -how
