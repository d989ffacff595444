#!/usr/bin/env python3
# Closes a real terminal on the built program, after its file has been changed or deleted. Only the
# built program is held to the limits in package.stet, so the puzzle is outside its working folder.
import fcntl, os, pathlib, pty, select, signal, struct, subprocess, termios

program = os.environ["PROGRAM"]
for folder in ["working", "i miei/rebus"]:
    os.makedirs(folder)
puzzle = pathlib.Path("i miei/rebus/rosario.json").absolute()


def close_terminal_after(interfere, greeting):
    terminal, child_end = pty.openpty()
    fcntl.ioctl(terminal, termios.TIOCSWINSZ, struct.pack("HHHH", 24, 80, 0, 0))
    child = subprocess.Popen(
        [program, puzzle], cwd="working", stdin=child_end, stdout=child_end, stderr=child_end,
        env={**os.environ, "TERM": "xterm", "LANG": "C.UTF-8"}, start_new_session=True,
        preexec_fn=lambda: fcntl.ioctl(0, termios.TIOCSCTTY, 0),
    )
    os.close(child_end)

    def press(keys, expected):
        output = b""
        os.write(terminal, keys.encode())
        while expected.encode() not in output:
            assert select.select([terminal], [], [], 20)[0], f"never showed {expected}"
            output += os.read(terminal, 1 << 16)

    try:
        press("", greeting)
        press("Rosario\x13", "Saved.")
        press("\x1b[200~ romano\x1b[201~", "unsaved")
        interfere()
        os.close(terminal)
        assert child.wait(20) == -signal.SIGHUP
    finally:
        child.kill()


def check_rescued(name):
    card = subprocess.check_output([program, puzzle.with_name(name), "--print"], text=True)
    assert card == "Rebus (7 6)\nPictures: rosarioromano\nSolution: Rosario romano\n"


close_terminal_after(puzzle.unlink, "Your lists have")
check_rescued("rosario.json.rescue")
assert not puzzle.exists()

close_terminal_after(lambda: puzzle.write_text("theirs"), "rosario.json.rescue")
check_rescued("rosario.json.rescue2")
assert puzzle.read_text() == "theirs" and len(os.listdir(puzzle.parent)) == 3
