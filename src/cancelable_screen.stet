// A screen that a signal can always get the program away from.
//
// The terminal's own provider finishes what it's writing even after a signal. If the terminal has
// stopped reading, as when a connection drops, that takes until the program is killed.
import colors
import io
import screen_io { ScreenIo }
import tasks

// It passes everything but output on to the provider around it.
pub data CancelableScreen {}

pub CancelableScreen is ScreenIo {
  // A terminal that can't be written to has closed, which ends the input too.
  fn draw(self, text: Str) -> ScreenIo.draw {
    io.write_stdout(text) catch _ {}
    :done
  }

  // After a signal this would only put the terminal back, and `full_screen` does that later.
  fn write(self, text: Str) {
    if not tasks.is_canceled() { ScreenIo.write(text) }
  }

  fn size(self) -> (Int, Int) { ScreenIo.size() }
  fn palette(self) -> colors.ColorSupport { ScreenIo.palette() }
  fn is_full_screen(self) -> Bool { ScreenIo.is_full_screen() }
  fn hold(self) { ScreenIo.hold() }
  fn release(self) { ScreenIo.release() }
  fn read(self, max_bytes: Size) -> ScreenIo.read { ScreenIo.read(max_bytes) }
  fn wait_for_resize(self) -> ScreenIo.wait_for_resize { ScreenIo.wait_for_resize() }
  fn suspend(self) -> ScreenIo.suspend { ScreenIo.suspend() }
}
