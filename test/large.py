#!/usr/bin/env python3
# Runs the built program on a word list of a million entries and a phrase of thousands of letters,
# and checks what it saves.
import json, os, random, time
from harness import Editor, like_italian, pasted, write_list

rng = random.Random(1)


def words(count):
    return [like_italian(rng, fewest_syllables=2) for _ in range(count)]


def timed(editor, name, keys, expected):
    started = time.monotonic()
    editor.press(keys, expected)
    print(f"{name}: {time.monotonic() - started:.2f} s")


word_list = write_list("words.txt", words(1_000_000))
picture_list = write_list("pictures.txt", words(20_000))
phrase = words(int(os.environ.get("PHRASE_WORDS", 400)))

with Editor("p.json", "-w", word_list, "-p", picture_list) as editor:
    timed(editor, "start", "", "Your lists have")
    timed(editor, "paste", pasted(" ".join(phrase)), "Reading")
    timed(editor, "raise the limit", "\x1b[5~", "limit 5")
    timed(editor, "use a suggestion", "\r\x13", "Saved.")
    timed(editor, "switch readings", "\t", "for the solution")
    with open("p.json") as file:
        saved = json.load(file)
    timed(editor, "use a solution", "\r\x13", "Saved.")
    editor.quit()

assert saved["solution"] == " ".join(phrase)
assert saved["pictures"].replace(" ", "").lower() == "".join(phrase)
assert " " in saved["pictures"] and sum(map(str.isupper, saved["pictures"])) <= 5
assert saved["word_lengths"] == "(" + " ".join(str(len(word)) for word in phrase) + ")"

with open("p.json") as file:
    divided = json.load(file)
assert divided["solution"].replace(" ", "") == "".join(phrase).capitalize()
assert divided["pictures"] == saved["pictures"]
