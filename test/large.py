#!/usr/bin/env python3
# Runs the built program on a word list of a million entries and a phrase of thousands of letters,
# and checks what it saves.
import fcntl, json, os, pty, random, select, struct, subprocess, termios, time

rng = random.Random(1)
syllables = [consonant + vowel for consonant in "bcdfglmnprstvz" for vowel in "aeiou"]


def words(count):
    return ["".join(rng.choices(syllables, k=rng.randint(2, 5))) for _ in range(count)]


with open("words.txt", "w") as file:
    file.write("\n".join(words(1_000_000)))
with open("pictures.txt", "w") as file:
    file.write("\n".join(words(20_000)))
phrase = words(int(os.environ.get("PHRASE_WORDS", 400)))

terminal, child_end = pty.openpty()
fcntl.ioctl(terminal, termios.TIOCSWINSZ, struct.pack("HHHH", 24, 80, 0, 0))
child = subprocess.Popen(
    [os.environ["PROGRAM"], "p.json", "-w", "words.txt", "-p", "pictures.txt"],
    stdin=child_end, stdout=child_end, stderr=child_end,
    env={**os.environ, "TERM": "xterm", "LANG": "C.UTF-8"}, start_new_session=True,
)


def press(name, keys, expected):
    started, output = time.monotonic(), b""
    os.write(terminal, keys.encode())
    while expected.encode() not in output:
        assert select.select([terminal], [], [], 50)[0], f"{name}: never showed {expected}"
        output += os.read(terminal, 1 << 16)
    print(f"{name}: {time.monotonic() - started:.2f} s")


try:
    press("start", "", "Your lists have")
    press("paste", "\x1b[200~" + " ".join(phrase) + "\x1b[201~", "Reading")
    press("raise the limit", "\x1b[5~", "limit 5")
    press("use a suggestion", "\r\x13", "Saved.")
    press("switch readings", "\t", "for the solution")
    with open("p.json") as file:
        saved = json.load(file)
    press("use a solution", "\r\x13", "Saved.")
    os.write(terminal, b"\x11")
    assert child.wait(50) == 0
finally:
    child.kill()

assert saved["solution"] == " ".join(phrase)
assert saved["pictures"].replace(" ", "").lower() == "".join(phrase)
assert " " in saved["pictures"] and sum(map(str.isupper, saved["pictures"])) <= 5
assert saved["word_lengths"] == "(" + " ".join(str(len(word)) for word in phrase) + ")"

with open("p.json") as file:
    divided = json.load(file)
assert divided["solution"].replace(" ", "") == "".join(phrase).capitalize()
assert divided["pictures"] == saved["pictures"]
