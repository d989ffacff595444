#!/usr/bin/env python3
# Stops the built program while it's far behind with the keys. What the screen has shown has to be
# saved or rescued. The cases run side by side, each in a folder of its own.
import concurrent.futures, fcntl, json, os, pathlib, pty, random, re, select, signal
import struct, subprocess, termios, time

# A shell's background job ignores SIGINT, and the editors would inherit that.
signal.signal(signal.SIGINT, signal.default_int_handler)

rng = random.Random(1)
syllables = [consonant + vowel for consonant in "bcdfglmnprstvz" for vowel in "aeiou"]


def write_list(name, count):
    words = {}
    while len(words) < count:
        words["".join(rng.choices(syllables, k=rng.randint(1, 5)))] = True
    pathlib.Path(name).write_text("\n".join(words))
    return os.path.abspath(name)


pictures = write_list("pictures.txt", 5_000)
words = write_list("words.txt", 100_000)
dictionary = write_list("dictionary.txt", 1_000_000)


class Editor:
    def __init__(self, folder, *options):
        self.file, self.output = folder / "p.json", b""
        self.terminal, child_end = pty.openpty()
        fcntl.ioctl(self.terminal, termios.TIOCSWINSZ, struct.pack("HHHH", 24, 80, 0, 0))

        # The session's leader takes the first terminal that it opens as its own.
        self.child = subprocess.Popen(
            ["sh", "-c", 'exec "$@" <>"$0" >&0 2>&0', os.ttyname(child_end)]
            + [os.environ["PROGRAM"], self.file, *options],
            stdin=child_end, env={**os.environ, "TERM": "xterm", "LANG": "C.UTF-8"},
            start_new_session=True,
        )
        os.close(child_end)

    def __enter__(self):
        return self

    def __exit__(self, *_):
        self.child.kill()

    def watch(self, seconds):
        end = time.monotonic() + seconds
        while select.select([self.terminal], [], [], max(end - time.monotonic(), 0))[0]:
            self.output += os.read(self.terminal, 1 << 16)

    # A row with a border is sent whole, so the last that was sent is what's on the screen.
    def rows(self):
        sent = re.split(r"\x1b\[(\d+);1H", self.output.decode(errors="replace"))
        last = dict(zip(sent[1::2], sent[2::2]))
        return [re.sub(r"\x1b\[[\d;?]*[a-zA-Z]", "", row) for row in last.values()]

    def type(self, keys):
        data = keys.encode()
        while data:
            data = data[os.write(self.terminal, data):]

    def press(self, keys, expected):
        self.type(keys)
        end = time.monotonic() + 60
        while not any(expected in row for row in self.rows()):
            assert time.monotonic() < end, f"never showed {expected}"
            self.watch(0.05)

    # SIGHUP stands for closing the terminal.
    def stop(self, how, unread_seconds=0):
        if how == signal.SIGHUP:
            os.close(self.terminal)
        else:
            self.child.send_signal(how)
            time.sleep(unread_seconds)
            try:
                self.watch(20)
            except OSError:
                pass  # The program has ended.
        assert self.child.wait(20) == -how


def pasted(text):
    return f"\x1b[200~{text}\x1b[201~"


def puzzle_in(file):
    assert file.exists(), f"the work is lost: there's no {file}"
    return json.loads(file.read_text())


def holding_backspace(folder, how):
    with Editor(folder, "-w", words, "-p", pictures) as editor:
        editor.press("", "Solution")
        editor.press("\trosa RI oro \x0e", "rosa RI oro ")
        editor.press("\t" + pasted("#" * 300), "###")
        for _ in range(8 * 30):
            editor.type("\x7f")
            editor.watch(1 / 30)
        editor.watch(1)
        shown = sum(row.count("#") for row in editor.rows())
        editor.stop(how)
    puzzle = puzzle_in(editor.file)
    assert (puzzle["pictures"], puzzle["solution"]) == ("rosa RI oro ", "rosarioro")
    assert puzzle["notes"] == "#" * len(puzzle["notes"]) and 60 <= len(puzzle["notes"]) <= shown


def slow_keys(folder, how, word_list, is_changed):
    with Editor(folder, "-w", word_list, "-p", word_list) as editor:
        editor.press("", "Solution")
        editor.press("\trosa RI moro ", "rosarimoro")
        if is_changed:
            editor.file.write_text("theirs")
        editor.type("\x0e" + "\x7f " * 3)
        editor.watch(1)
        editor.stop(how)
    puzzle = puzzle_in(folder / "p.json.rescue" if is_changed else editor.file)
    assert puzzle["solution"] == "rosarimoro"
    assert puzzle["pictures"] in ["rosa RI moro", "rosa RI moro "]
    assert not is_changed or editor.file.read_text() == "theirs"


# Each of these keeps the editor busy for far longer than it's given to stop. None of their keys
# changes the notes, so those have to be kept whichever keys are dropped.
def finding_continuations(editor):
    editor.type("\x0e")


def finding_divisions(editor):
    editor.type("\x1b[Z\x1b[H" + pasted("rosa " * 600) + "\x1b[5~" * 500)


def typing_a_paste(editor):
    editor.type("\x1b[H" + pasted("rosa " * 500_000))


def drawing(editor):
    editor.press(pasted("rosa " * 20_000), "rosa rosa")
    editor.type("\x01\x05" * 1_500)


def many_quick_keys(editor):
    editor.type(pasted("rosa " * 1_000) + "\x1a\x12" * 1_500)


def waiting_for_the_terminal(editor):
    for _ in range(200):
        editor.type("\x0c")
        time.sleep(0.005)


def busy_with(folder, how, activity, is_changed):
    options = ["-w", dictionary, "-p", dictionary] if activity is finding_continuations else []
    with Editor(folder, *options) as editor:
        editor.press("", "Solution")
        editor.press("\t\tA rose\x1b[Zrosa RI moro ", "rosa RI moro ")
        if is_changed:
            editor.file.write_text("theirs")
        activity(editor)
        time.sleep(0.5)
        editor.stop(how, unread_seconds=6 if activity is waiting_for_the_terminal else 0)
    puzzle = puzzle_in(folder / "p.json.rescue" if is_changed else editor.file)
    assert puzzle["notes"] == "A rose" and "rosa RI moro" in puzzle["pictures"]
    assert not is_changed or editor.file.read_text() == "theirs"


cases = []
for activity in [finding_continuations, finding_divisions, typing_a_paste, drawing,
                 many_quick_keys, waiting_for_the_terminal]:
    for how in [signal.SIGHUP, signal.SIGTERM, signal.SIGINT]:
        cases.append((busy_with, how, activity, rng.random() < 0.5))
for how in [signal.SIGHUP, signal.SIGTERM]:
    cases.append((holding_backspace, how))
    cases.append((slow_keys, how, words, False))
    cases.append((slow_keys, how, words, True))
    cases.append((slow_keys, how, dictionary, how == signal.SIGHUP))


def passes(number):
    check, *arguments = cases[number]
    folder = pathlib.Path(f"case{number}").absolute()
    folder.mkdir()
    try:
        check(folder, *arguments)
    except AssertionError as failure:
        print(*(getattr(part, "__name__", repr(part)) for part in cases[number]), repr(failure))
        return False
    return True


with concurrent.futures.ThreadPoolExecutor(2) as pool:
    assert all(list(pool.map(passes, range(len(cases)))))
