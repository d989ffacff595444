// The editor's time on the terminal, and how that ends without losing work.
//
// Whether the writer quits, the terminal closes or a signal comes, these happen in order:
// 1. The editor stops. After a signal it has to do so at once, so slow work is on a helper thread
//    (`run_pass`), and output can be abandoned (`CancelableScreen`).
// 2. The puzzle is saved if she had no chance to, and rescued if saving has failed (`keep_work`).
// 3. The terminal is put back.
// 4. A puzzle that couldn't be saved is printed, and she's told where it is (`report_unsaved`).
//
// The last two are output. If the terminal has gone, that may block or end the program, which is
// why the files come first.
import cores
import io
import screen_io { ScreenIo }
import terminal
import extra/term_ui as ui
import ./cancelable_screen { CancelableScreen }
import ./editor { Editor }
import ./puzzle { Puzzle }
import ./puzzle_file
import ./rescue
import ./storage { Storage }
import ./view

// How long the program has to finish after a signal such as SIGTERM.
const time_to_stop = 5s

// `unsaved` is set in step 2, for step 4.
type Session { editor: Editor, storage: Storage, unsaved: Unsaved? = none }

// What became of a puzzle that couldn't be saved. `refusal` is from the save in step 2, if there
// was one. The writer has already seen why any earlier save failed.
type Unsaved { refusal: io.Error?, rescue: Rescue }

type Rescue = written(Path) | failed(io.Error)

type Stop = quit | interrupted | terminal_failed(LogLine)

// Runs the editor until it ends, and returns the exit code.
pub fn run(take editor: Editor, take storage: Storage) -> u8 {
  claim before Console.print(_) { rescue.write called }

  var session = Session { editor, storage }
  stop = session.use_terminal()
  if session.unsaved is some(unsaved) { return report_unsaved(session.editor.puzzle(), unsaved) }
  match stop {
    :quit => 0
    :interrupted => 1
    :terminal_failed(reason) => io.report(1, "rebus: can't use the terminal: {reason}")
  }
}

// Takes over the terminal, and gives it back after steps 1 and 2.
fn Session.use_terminal(edit self) -> Stop {
  (ending, received) = terminal.full_screen(time_to_stop, screen => with ScreenIo = screen.io() {
    how = @run_view()
    @unsaved = as_cleanup(() => @keep_work(how))
    how
  }) catch e {
    return :terminal_failed("{e}")
  }

  // If a signal stopped the program, it exits by that signal once main has returned.
  if received is some(signal) { Signals.exit_with_signal(signal) }
  match ending {
    :quit => :quit
    :interrupted => :interrupted
  }
}

fn Session.run_view(edit self) -> ui.Ending {
  with ScreenIo = CancelableScreen {} {
    ui.run(edit self, (edit draft, edit provider) => {
      run_pass(edit draft.editor, edit provider, puzzle => draft.storage.save(puzzle))
    })
  }
}

// Runs the view once. Any part of it can be slow, so all but saving is on a helper thread, where a
// signal stops it at once. That leaves the editor as it was, and so does every later pass.
pub fn run_pass(
  edit editor: Editor,
  edit provider: ui.ViewProvider,
  save: fn(Puzzle) fails io.Error,
) {
  (changed, drawn, request) = cores.compute(() => {
    var draft = copy editor, widgets = copy provider
    asked = with ui.View = edit widgets { view.show(edit draft) }
    (draft, widgets, asked)
  }) else return

  editor = changed
  provider = drawn
  match request {
    :nothing => {}
    :save => _ = try_save(edit editor, save)
    :save_and_quit => if try_save(edit editor, save) {
      with ui.View = edit provider { ui.quit() }
    }
  }
}

// Tells the writer how it went, and returns whether the puzzle was saved.
fn try_save(edit editor: Editor, save: fn(Puzzle) fails io.Error) -> Bool {
  save(editor.puzzle()) catch e {
    editor.mark_save_failed()
    editor.notice = "Not saved: {e}. If you quit, the puzzle will be printed."
    return false
  }

  editor.mark_saved()
  editor.notice = "Saved."
  true
}

// Returns none if there's nothing to rescue.
fn Session.keep_work(edit self, ending: ui.Ending) -> Unsaved? {
  claim if @editor.has_unsaved_changes() and @storage.has_failed() {
    rescue.write(puzzle: @editor.puzzle()) called
  }

  if not @editor.has_unsaved_changes() { return none }
  puzzle = @editor.puzzle()
  var refusal: io.Error? = none
  if ending is :interrupted {
    _ = @storage.save(puzzle) catch e { refusal = e }
  }

  if not @storage.has_failed() { return none }
  path = rescue.write(@storage.path, puzzle) catch e {
    return Unsaved { refusal, rescue: :failed(e) }
  }

  Unsaved { refusal, rescue: :written(path) }
}

// Returns the exit code.
fn report_unsaved(puzzle: Puzzle, unsaved: Unsaved) -> u8 {
  if unsaved.refusal is some(e) { Log.line("rebus: not saved: {e}") }
  Console.print(puzzle_file.encode(puzzle).trim_end())
  outcome: LogLine = match unsaved.rescue {
    :written(path) => "It's also in {path}"
    :failed(e) => "No rescue file could be written either: {e}"
  }

  io.report(1, "rebus: the puzzle couldn't be saved, so it's printed above. {outcome}")
}
