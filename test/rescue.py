#!/usr/bin/env python3
# Closes a real terminal on the built program, after its file has been changed or deleted. Only the
# built program is held to the limits in package.stet, so the puzzle is outside its working folder.
import os, pathlib, signal, subprocess
from harness import Editor, pasted

program = os.environ["PROGRAM"]
for folder in ["working", "i miei/rebus"]:
    os.makedirs(folder)
puzzle = pathlib.Path("i miei/rebus/rosario.json").absolute()


def close_terminal_after(interfere, greeting):
    with Editor(puzzle, cwd="working", patience=20) as editor:
        editor.press("", greeting)
        editor.press("Rosario\x13", "Saved.")
        editor.press(pasted(" romano"), "unsaved")
        interfere()
        editor.stop(signal.SIGHUP)


def check_rescued(name):
    card = subprocess.check_output([program, puzzle.with_name(name), "--print"], text=True)
    assert card == "Rebus (7 6)\nPictures: rosarioromano\nSolution: Rosario romano\n"


close_terminal_after(puzzle.unlink, "Your lists have")
check_rescued("rosario.json.rescue")
assert not puzzle.exists()

close_terminal_after(lambda: puzzle.write_text("theirs"), "rosario.json.rescue")
check_rescued("rosario.json.rescue2")
assert puzzle.read_text() == "theirs" and len(os.listdir(puzzle.parent)) == 3
