// These run the real program on a simulated machine, beside another copy or through power cuts.
import server/scenarios {
  HostProcess, becomes_true, main_host, power_loss, read_file, remove_file, run_command, write_file,
}
import ./hosted { has_answered, open_editor, screen }
import ./main
import ./puzzle_file

test "if two editors save one file at once, one is refused and loses nothing" with scenarios {
  scenarios.run(main.main, autostart: false, () => {
    first = open_editor()
    second = open_editor()
    first.type_text("uno\x13")
    second.type_text("due\x13")
    expect becomes_true(5s, () => has_answered(first) and has_answered(second))

    is_first_saved = screen(first).contains("Saved.")
    (loser, kept, refused) = if is_first_saved {
      (second, "uno", "due")
    } else {
      (first, "due", "uno")
    }

    expect screen(loser).contains("Not saved")
    loser.type_text("\x11n")
    expect loser.wait_for_exit(5s) == 1
    expect loser.terminal_output().contains("\"solution\": \"{refused}\"")
    expect read_file("p.json") is some(file) and file.contains("\"solution\": \"{kept}\"")
  })
}

test "a kill or a power cut during a save leaves the old puzzle or the new one" with scenarios {
  scenarios.run(main.main, autostart: false, () => {
    first = open_editor()
    first.type_text("re\x13\x11")
    expect first.wait_for_exit(5s) == 0

    second = open_editor()
    var is_saved = false
    simulate(() => {
      second.type_text("mo\x13")
      _ = becomes_true(5s, () => has_answered(second))
      is_saved = screen(second).contains("Saved.")
    })

    power_loss()
    solution = puzzle_file.decode(read_file("p.json") else panic("it's gone")).solution().text()
    expect solution == "remo" or (solution == "re" and not is_saved)
  })
}

// Saves "Rosario", and types " romano" after it.
fn editor_with_unsaved_work() -> HostProcess {
  app = open_editor()
  app.type_text("Rosario\x13")
  expect becomes_true(5s, () => screen(app).contains("Saved."))
  app.type_text(" romano")
  expect becomes_true(5s, () => screen(app).contains("(7 6)"))
  app
}

fn hang_up(app: HostProcess) {
  app.signal(:hup)
  expect app.wait_for_exit(5s) is not none
}

fn holds_the_work(path: Str) -> Bool {
  run_command("{path} --print").stdout
    == "Rebus (7 6)\nPictures: rosarioromano\nSolution: Rosario romano\n"
}

test "work is rescued if the file was changed and the terminal closes" with scenarios {
  scenarios.run(main.main, autostart: false, () => {
    app = editor_with_unsaved_work()
    write_file("p.json", "shopping list")
    hang_up(app)
    power_loss()
    expect read_file("p.json") == "shopping list" and holds_the_work("p.json.rescue")

    // The editor can't open what the other program wrote, but it still says where the work is.
    refused = run_command("p.json")
    expect refused.exit_code == 1 and refused.stderr.contains("can't open the puzzle")
    expect refused.stderr.contains("p.json.rescue")
  })
}

test "work is rescued under a free name if the file was deleted" with scenarios {
  scenarios.run(main.main, autostart: false, () => {
    app = editor_with_unsaved_work()
    remove_file("p.json")
    write_file("p.json.rescue", "older work")
    hang_up(app)
    expect read_file("p.json.rescue") == "older work" and holds_the_work("p.json.rescue2")
    expect read_file("p.json") is none

    reopened = screen(open_editor())
    expect reopened.contains("Rebus ()") and reopened.contains("p.json.rescue")
  })
}

test "there's no rescue file if no save has failed" with scenarios {
  scenarios.run(main.main, autostart: false, () => {
    app = editor_with_unsaved_work()
    hang_up(app)
    expect holds_the_work("p.json") and read_file("p.json.rescue") is none

    reopened = open_editor()
    expect not screen(reopened).contains("rescue")
    reopened.type_text(" d'oro\x11n")
    expect reopened.wait_for_exit(5s) == 0
    expect holds_the_work("p.json") and read_file("p.json.rescue") is none
  })
}

test "every spelling in a puzzle that's opened again counts as the writer's" with scenarios {
  scenarios.run(main.main, autostart: false, () => {
    first = open_editor()
    first.type_text("\tGIA\rRA")
    expect becomes_true(5s, () => screen(first).contains("Giara"))
    first.type_text("\x13\x11")
    expect first.wait_for_exit(5s) == 0

    second = open_editor()
    second.type_text("\t")
    expect becomes_true(5s, () => screen(second).contains("✓ Giàra"))
    expect not screen(second).contains("Giara")
  })
}

// Of both files and folders. The simulated machine starts with some of its own.
fn names_on_disk() -> List<Text> {
  var names = List<Text>()
  main_host().edit_disk(disk => { names = disk.files.keys() + disk.folders.keys() })
  names
}

test "a puzzle whose folder doesn't exist opens, and can only be printed" with scenarios {
  scenarios.run(main.main, autostart: false, () => {
    before = names_on_disk()
    app = open_editor("no/p.json")
    app.type_text("re\x13")
    expect becomes_true(5s, () => screen(app).contains("Not saved"))
    app.type_text("\x11n")
    expect app.wait_for_exit(5s) == 1
    expect app.terminal_output().contains(`"solution": "re"`)
    expect app.terminal_output().trim_end().lines().last() is some(message)
      and message.contains("No rescue file could be written")

    expect names_on_disk() == before
  })
}

test "opening ignores a numbered rescue file, and quitting doesn't check the file" with scenarios {
  scenarios.run(main.main, autostart: false, () => {
    write_file("p.json.rescue2", "older work")
    app = open_editor()
    expect not screen(app).contains("rescue")
    app.type_text("re\x13")
    expect becomes_true(5s, () => screen(app).contains("Saved."))

    write_file("p.json", "shopping list")
    app.type_text("\x11")
    expect app.wait_for_exit(5s) == 0
    expect read_file("p.json") == "shopping list" and read_file("p.json.rescue2") == "older work"
    expect read_file("p.json.rescue") is none and read_file("p.json.rescue3") is none
  })
}
