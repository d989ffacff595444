// These run the real program on a simulated machine, beside another copy or through power cuts.
import extra/tui
import server/scenarios {
  HostProcess, becomes_true, power_loss, read_file, start_command, write_file,
}
import ./main
import ./puzzle_file

fn screen(app: HostProcess) -> Text {
  var pane = tui.Pane.new(80, 24, 0)
  _ = pane.push(app.terminal_output().bytes)
  pane.frame(0).text()
}

fn open_editor() -> HostProcess {
  app = start_command("p.json", has_terminal: true)
  expect becomes_true(5s, () => screen(app).contains("Solution"))
  app
}

fn has_answered(app: HostProcess) -> Bool {
  screen(app).contains("Saved.") or screen(app).contains("Not saved")
}

test "if two editors save one file at once, one is refused and loses nothing" with scenarios {
  scenarios.run(main.main, autostart: false, () => {
    first = open_editor()
    second = open_editor()
    first.type_text("uno\x13")
    second.type_text("due\x13")
    expect becomes_true(5s, () => has_answered(first) and has_answered(second))

    is_first_saved = screen(first).contains("Saved.")
    (loser, kept, refused) = if is_first_saved {
      (second, "uno", "due")
    } else {
      (first, "due", "uno")
    }

    expect screen(loser).contains("Not saved")
    loser.type_text("\x11n")
    expect loser.wait_for_exit(5s) == 1
    expect loser.terminal_output().contains("\"solution\": \"{refused}\"")
    expect read_file("p.json") is some(file) and file.contains("\"solution\": \"{kept}\"")
  })
}

test "a kill or a power cut during a save leaves the old puzzle or the new one" with scenarios {
  scenarios.run(main.main, autostart: false, () => {
    first = open_editor()
    first.type_text("re\x13\x11")
    expect first.wait_for_exit(5s) == 0

    second = open_editor()
    var is_saved = false
    simulate(() => {
      second.type_text("mo\x13")
      _ = becomes_true(5s, () => has_answered(second))
      is_saved = screen(second).contains("Saved.")
    })

    power_loss()
    solution = puzzle_file.decode(read_file("p.json") else panic("it's gone")).solution.text()
    expect solution == "remo" or (solution == "re" and not is_saved)
  })
}
