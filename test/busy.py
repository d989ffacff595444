#!/usr/bin/env python3
# Stops the built program while it's far behind with the keys. What the screen has shown has to be
# saved or rescued. The cases run side by side, each in a folder of its own.
import concurrent.futures, json, pathlib, random, signal, time
from harness import Editor, italian_words, pasted, write_list

# A shell's background job ignores SIGINT, and the editors would inherit that.
signal.signal(signal.SIGINT, signal.default_int_handler)

rng = random.Random(1)
pictures = write_list("pictures.txt", italian_words(rng, 5_000))
words = write_list("words.txt", italian_words(rng, 100_000))
dictionary = write_list("dictionary.txt", italian_words(rng, 1_000_000))


def puzzle_in(file):
    assert file.exists(), f"the work is lost: there's no {file}"
    return json.loads(file.read_text())


def holding_backspace(folder, how):
    with Editor(folder / "p.json", "-w", words, "-p", pictures) as editor:
        editor.press_until_shown("", "Solution")
        editor.press_until_shown("\trosa RI oro \x0e", "rosa RI oro ")
        editor.press_until_shown("\t" + pasted("#" * 300), "###")
        for _ in range(8 * 30):
            editor.type("\x7f")
            editor.watch(1 / 30)
        editor.watch(1)
        shown = sum(row.count("#") for row in editor.rows())
        editor.stop(how)
    puzzle = puzzle_in(editor.file)
    assert (puzzle["pictures"], puzzle["solution"]) == ("rosa RI oro ", "rosarioro")
    assert puzzle["notes"] == "#" * len(puzzle["notes"]) and 60 <= len(puzzle["notes"]) <= shown


def slow_keys(folder, how, word_list, is_changed):
    with Editor(folder / "p.json", "-w", word_list, "-p", word_list) as editor:
        editor.press_until_shown("", "Solution")
        editor.press_until_shown("\trosa RI moro ", "rosarimoro")
        if is_changed:
            editor.file.write_text("theirs")
        editor.type("\x0e" + "\x7f " * 3)
        editor.watch(1)
        editor.stop(how)
    puzzle = puzzle_in(folder / "p.json.rescue" if is_changed else editor.file)
    assert puzzle["solution"] == "rosarimoro"
    assert puzzle["pictures"] in ["rosa RI moro", "rosa RI moro "]
    assert not is_changed or editor.file.read_text() == "theirs"


# Each of these keeps the editor busy for far longer than it's given to stop. None of their keys
# changes the notes, so those have to be kept whichever keys are dropped.
def finding_continuations(editor):
    editor.type("\x0e")


def finding_divisions(editor):
    editor.type("\x1b[Z\x1b[H" + pasted("rosa " * 600) + "\x1b[5~" * 500)


def typing_a_paste(editor):
    editor.type("\x1b[H" + pasted("rosa " * 500_000))


def drawing(editor):
    editor.press_until_shown(pasted("rosa " * 20_000), "rosa rosa")
    editor.type("\x01\x05" * 1_500)


def many_quick_keys(editor):
    editor.type(pasted("rosa " * 1_000) + "\x1a\x12" * 1_500)


def waiting_for_the_terminal(editor):
    for _ in range(200):
        editor.type("\x0c")
        time.sleep(0.005)


def busy_with(folder, how, activity, is_changed):
    options = ["-w", dictionary, "-p", dictionary] if activity is finding_continuations else []
    with Editor(folder / "p.json", *options) as editor:
        editor.press_until_shown("", "Solution")
        editor.press_until_shown("\t\tA rose\x1b[Zrosa RI moro ", "rosa RI moro ")
        if is_changed:
            editor.file.write_text("theirs")
        activity(editor)
        time.sleep(0.5)
        editor.stop(how, unread_seconds=6 if activity is waiting_for_the_terminal else 0)
    puzzle = puzzle_in(folder / "p.json.rescue" if is_changed else editor.file)
    assert puzzle["notes"] == "A rose" and "rosa RI moro" in puzzle["pictures"]
    assert not is_changed or editor.file.read_text() == "theirs"


cases = []
for activity in [finding_continuations, finding_divisions, typing_a_paste, drawing,
                 many_quick_keys, waiting_for_the_terminal]:
    for how in [signal.SIGHUP, signal.SIGTERM, signal.SIGINT]:
        cases.append((busy_with, how, activity, rng.random() < 0.5))
for how in [signal.SIGHUP, signal.SIGTERM]:
    cases.append((holding_backspace, how))
    cases.append((slow_keys, how, words, False))
    cases.append((slow_keys, how, words, True))
    cases.append((slow_keys, how, dictionary, how == signal.SIGHUP))


def passes(number):
    check, *arguments = cases[number]
    folder = pathlib.Path(f"case{number}").absolute()
    folder.mkdir()
    try:
        check(folder, *arguments)
    except AssertionError as failure:
        print(*(getattr(part, "__name__", repr(part)) for part in cases[number]), repr(failure))
        return False
    return True


with concurrent.futures.ThreadPoolExecutor(2) as pool:
    assert all(list(pool.map(passes, range(len(cases)))))
