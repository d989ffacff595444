#!/usr/bin/env python3
# Lists continuations in the built program with 100,000 words, 5,000 pictures, 60 letters and a
# limit of 8. Each key has a second of processor time, which a busy machine doesn't use up.
import fcntl, itertools, json, os, pty, random, select, string, struct, subprocess, termios

rng = random.Random(1)
syllables = [consonant + vowel for consonant in "bcdfglmnprstvz" for vowel in "aeiou"]


def distinct(count, make):
    found = {}
    while len(found) < count:
        found[make()] = True
    return list(found)


def like_italian(count):
    return distinct(count, lambda: "".join(rng.choices(syllables, k=rng.randint(1, 5))))


def any_letters(count, size):
    return distinct(count, lambda: "".join(rng.choices(string.ascii_lowercase, k=size)))


def every_string(size):
    return list(map("".join, itertools.product(string.ascii_lowercase, repeat=size)))


def check(name, words, pictures):
    phrase = ""
    while len(phrase.replace(" ", "")) != 60:
        phrase = " ".join(rng.choices(pictures, k=rng.randint(3, 15)))
    with open("words.txt", "w") as file:
        file.write("\n".join(words))
    with open("pictures.txt", "w") as file:
        file.write("\n".join(pictures))
    with open(f"{name}.json", "w") as file:
        json.dump({"pictures": phrase, "solution": phrase, "added_limit": 8}, file)

    terminal, child_end = pty.openpty()
    fcntl.ioctl(terminal, termios.TIOCSWINSZ, struct.pack("HHHH", 24, 80, 0, 0))
    child = subprocess.Popen(
        [os.environ["PROGRAM"], f"{name}.json", "-w", "words.txt", "-p", "pictures.txt"],
        stdin=child_end, stdout=child_end, stderr=child_end,
        env={**os.environ, "TERM": "xterm", "LANG": "C.UTF-8"}, start_new_session=True,
    )

    def send(keys, expected):
        os.write(terminal, keys.encode())
        output = b""
        while expected.encode() not in output:
            assert select.select([terminal], [], [], 50)[0], f"{name}: never showed {expected}"
            output += os.read(terminal, 1 << 16)

    def processor_time():
        with open(f"/proc/{child.pid}/stat") as file:
            return sum(map(int, file.read().split()[13:15])) / os.sysconf("SC_CLK_TCK")

    # Returns the puzzle after the key. A digit is refused, which shows that the key is done with.
    def press(what, key):
        started = processor_time()
        send(key + "7", "punctuation")
        took = processor_time() - started
        print(f"{name}, {what}: {took:.2f} s")
        assert took < 1
        send("\x13", "Saved.")
        with open(f"{name}.json") as file:
            return json.load(file)

    try:
        send("", "Your lists have")
        press("list continuations", "\x0e")
        for side in ["solution", "pictures"]:
            before = press(f"a space in the {side}", " ")
            press("choose", "\x1b[B")
            after = press("use", "\r")
            assert after[side].startswith(before[side]) and after[side] != before[side]
            assert sum(map(str.isupper, after["pictures"])) <= 8
            assert press("undo", "\x1a") == before
            press("switch readings", "\t" if side == "solution" else "\x1b[Z")
        os.write(terminal, b"\x11")
        assert child.wait(50) == 0
    finally:
        child.kill()


check("usual", like_italian(100_000), like_italian(5_000))

# Every letter is a word, so each of the 3.5 million ways to go on from the pictures has a division.
short = every_string(1) + every_string(2) + every_string(3)
check("dense", short + any_letters(100_000 - len(short), 4), any_letters(5_000, 12))
