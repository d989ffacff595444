// Starts the real program on a simulated machine, and reads its screen.
import extra/tui
import server/scenarios { HostProcess, becomes_true, start_command }

pub fn screen(app: HostProcess) -> Text {
  var pane = tui.Pane.new(80, 24, 0)
  _ = pane.push(app.terminal_output().bytes)
  pane.frame(0).text()
}

pub fn open_editor(path: Str = "p.json") -> HostProcess {
  app = start_command(path, has_terminal: true)
  expect becomes_true(5s, () => screen(app).contains("Solution"))
  app
}

pub fn has_answered(app: HostProcess) -> Bool {
  screen(app).contains("Saved.") or screen(app).contains("Not saved")
}
