#!/usr/bin/env python3
# Stops the built program while it's far behind with the keys. What the screen has shown has to be
# saved or rescued. The cases run side by side, each in a folder of its own.
import concurrent.futures, fcntl, json, os, pathlib, pty, random, re, select, signal
import struct, subprocess, termios, time

rng = random.Random(1)
syllables = [consonant + vowel for consonant in "bcdfglmnprstvz" for vowel in "aeiou"]


def write_list(name, count):
    words = {}
    while len(words) < count:
        words["".join(rng.choices(syllables, k=rng.randint(1, 5)))] = True
    pathlib.Path(name).write_text("\n".join(words))
    return os.path.abspath(name)


pictures = write_list("pictures.txt", 5_000)
words = write_list("words.txt", 100_000)
dictionary = write_list("dictionary.txt", 1_000_000)


class Editor:
    def __init__(self, folder, *options):
        self.file, self.output = folder / "p.json", b""
        self.terminal, child_end = pty.openpty()
        fcntl.ioctl(self.terminal, termios.TIOCSWINSZ, struct.pack("HHHH", 24, 80, 0, 0))

        # The session's leader takes the first terminal that it opens as its own.
        self.child = subprocess.Popen(
            ["sh", "-c", 'exec "$@" <>"$0" >&0 2>&0', os.ttyname(child_end)]
            + [os.environ["PROGRAM"], self.file, *options],
            stdin=child_end, env={**os.environ, "TERM": "xterm", "LANG": "C.UTF-8"},
            start_new_session=True,
        )
        os.close(child_end)

    def __enter__(self):
        return self

    def __exit__(self, *_):
        self.child.kill()

    def watch(self, seconds):
        end = time.monotonic() + seconds
        while select.select([self.terminal], [], [], max(end - time.monotonic(), 0))[0]:
            self.output += os.read(self.terminal, 1 << 16)

    # A row with a border is sent whole, so the last that was sent is what's on the screen.
    def rows(self):
        sent = re.split(r"\x1b\[(\d+);1H", self.output.decode(errors="replace"))
        last = dict(zip(sent[1::2], sent[2::2]))
        return [re.sub(r"\x1b\[[\d;?]*[a-zA-Z]", "", row) for row in last.values()]

    def type(self, keys):
        data = keys.encode()
        while data:
            data = data[os.write(self.terminal, data):]

    def press(self, keys, expected):
        self.type(keys)
        end = time.monotonic() + 60
        while not any(expected in row for row in self.rows()):
            assert time.monotonic() < end, f"never showed {expected}"
            self.watch(0.05)

    # SIGHUP stands for closing the terminal.
    def stop(self, how):
        if how == signal.SIGHUP:
            os.close(self.terminal)
        else:
            self.child.send_signal(how)
            try:
                self.watch(20)
            except OSError:
                pass  # The program has ended.
        assert self.child.wait(20) == -how


def pasted(text):
    return f"\x1b[200~{text}\x1b[201~"


def puzzle_in(file):
    assert file.exists(), f"the work is lost: there's no {file}"
    return json.loads(file.read_text())


def holding_backspace(folder, how):
    with Editor(folder, "-w", words, "-p", pictures) as editor:
        editor.press("", "Solution")
        editor.press("\trosa RI oro \x0e", "rosa RI oro ")
        editor.press("\t" + pasted("#" * 300), "###")
        for _ in range(8 * 30):
            editor.type("\x7f")
            editor.watch(1 / 30)
        editor.watch(1)
        shown = sum(row.count("#") for row in editor.rows())
        editor.stop(how)
    puzzle = puzzle_in(editor.file)
    assert (puzzle["pictures"], puzzle["solution"]) == ("rosa RI oro ", "rosarioro")
    assert puzzle["notes"] == "#" * len(puzzle["notes"]) and 60 <= len(puzzle["notes"]) <= shown


def slow_keys(folder, how, word_list, is_changed):
    with Editor(folder, "-w", word_list, "-p", word_list) as editor:
        editor.press("", "Solution")
        editor.press("\trosa RI moro ", "rosarimoro")
        if is_changed:
            editor.file.write_text("theirs")
        editor.type("\x0e" + "\x7f " * 3)
        editor.watch(1)
        editor.stop(how)
    puzzle = puzzle_in(folder / "p.json.rescue" if is_changed else editor.file)
    assert puzzle["solution"] == "rosarimoro"
    assert puzzle["pictures"] in ["rosa RI moro", "rosa RI moro "]
    assert not is_changed or editor.file.read_text() == "theirs"


cases = []
for how in [signal.SIGHUP, signal.SIGTERM]:
    cases.append((holding_backspace, how))
    cases.append((slow_keys, how, words, False))
    cases.append((slow_keys, how, words, True))
    cases.append((slow_keys, how, dictionary, how == signal.SIGHUP))


def passes(number):
    check, *arguments = cases[number]
    folder = pathlib.Path(f"case{number}").absolute()
    folder.mkdir()
    try:
        check(folder, *arguments)
    except AssertionError as failure:
        print(f"{check.__name__}{arguments}: {failure!r}")
        return False
    return True


with concurrent.futures.ThreadPoolExecutor(2) as pool:
    assert all(list(pool.map(passes, range(len(cases)))))
