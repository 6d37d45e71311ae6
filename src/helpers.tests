// What the tests of several modules share.
import extra/tui
import ./screen { Screen }

// The screen of a terminal that has printed these lines, which may contain escape sequences.
pub fn screen_of(lines: Str, columns: tui.Dimension = 60) -> Screen {
  var pane = tui.Pane.new(columns, 16, 0)
  _ = pane.push(lines.replace("\n", "\r\n").bytes)
  Screen.of_frame(pane.frame(0))
}
