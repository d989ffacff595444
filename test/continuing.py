#!/usr/bin/env python3
# Lists continuations in the built program with 100,000 words, 5,000 pictures, 60 letters and a
# limit of 8. Each key has a second of processor time, which a busy machine doesn't use up.
import itertools, json, os, random, string
from harness import Editor, distinct, italian_words, write_list

rng = random.Random(1)


def any_letters(count, size):
    return distinct(count, lambda: "".join(rng.choices(string.ascii_lowercase, k=size)))


def every_string(size):
    return list(map("".join, itertools.product(string.ascii_lowercase, repeat=size)))


def processor_time(editor):
    with open(f"/proc/{editor.child.pid}/stat") as file:
        return sum(map(int, file.read().split()[13:15])) / os.sysconf("SC_CLK_TCK")


# Returns the puzzle after the key. A digit is refused, which shows that the key is done with.
def timed_key(editor, what, key):
    started = processor_time(editor)
    editor.press(key + "7", "punctuation")
    took = processor_time(editor) - started
    print(f"{editor.file}, {what}: {took:.2f} s")
    assert took < 1
    editor.press("\x13", "Saved.")
    with open(editor.file) as file:
        return json.load(file)


def check(name, words, pictures):
    phrase = ""
    while len(phrase.replace(" ", "")) != 60:
        phrase = " ".join(rng.choices(pictures, k=rng.randint(3, 15)))
    with open(f"{name}.json", "w") as file:
        json.dump({"pictures": phrase, "solution": phrase, "added_limit": 8}, file)

    lists = ["-w", write_list("words.txt", words), "-p", write_list("pictures.txt", pictures)]
    with Editor(f"{name}.json", *lists) as editor:
        editor.press("", "Your lists have")
        timed_key(editor, "list continuations", "\x0e")
        for side in ["solution", "pictures"]:
            before = timed_key(editor, f"a space in the {side}", " ")
            timed_key(editor, "choose", "\x1b[B")
            after = timed_key(editor, "use", "\r")
            assert after[side].startswith(before[side]) and after[side] != before[side]
            assert sum(map(str.isupper, after["pictures"])) <= 8
            assert timed_key(editor, "undo", "\x1a") == before
            timed_key(editor, "switch readings", "\t" if side == "solution" else "\x1b[Z")
        editor.quit()


check("usual", italian_words(rng, 100_000), italian_words(rng, 5_000))

# Every letter is a word, so each of the 3.5 million ways to go on from the pictures has a division.
short = every_string(1) + every_string(2) + every_string(3)
check("dense", short + any_letters(100_000 - len(short), 4), any_letters(5_000, 12))
