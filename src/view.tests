// These tests type at the view, with no terminal.
import ./chart { Chart }
import ./samples { north_1kn, rectangle, two_fields }

type Bridge { app: App, session: ui.Session }

fn open(take drawn: Chart = Chart {}) -> Bridge {
  var bridge = Bridge { app: App.new(drawn), session: ui.Session.new((80, 24)) }
  _ = bridge.press("")
  bridge
}

// Returns the text on the screen after these keys are typed.
fn Bridge.press(edit self, typed: Str) -> Text {
  @session.send_keys(typed, uses_alt: false)
  @session.render((edit provider) => with ui.View = edit provider { show(edit @app) }).text()
}

test "the cursor starts off Oulu, and the arrows move it" {
  var bridge = open()
  expect bridge.press("").contains("65°00.00'N 024°00.00'E")
  expect bridge.press("\x1b[C\x1b[A").contains("65°00.25'N 024°00.77'E")
}

test "the cursor comes back to the same point after the map has scrolled" {
  var bridge = open()
  _ = bridge.press("lk")
  start = bridge.app.cursor
  _ = bridge.press("LLLLLLLLLKKKKKKKjjjjJJJJJJHHHHHHHHH")
  expect bridge.app.cursor == start
}

test "the cursor stops at the edge of the world" {
  expect open().press("-".repeat(20) + "KL".repeat(20)).contains("85°00.00'N 180°00.00'E")
}

fn with_shoal() -> Chart {
  Chart { ..two_fields(north_1kn), shoals: [rectangle(1000, 2000, 4000, 7000)] }
}

test "a chart opens with all of it in view, and each thing has its own pattern" {
  screen = open(with_shoal()).press("")
  for mark in ["/", "↑", "+", "C1", "├─────────┤ 5.1 nm"] { expect screen.contains(mark) }
}

test "the status line says what's under the cursor" {
  var bridge = open(with_shoal())
  expect bridge.press("h").contains("W  shore-fixed ice")
  expect bridge.press("lllll").contains("E  ice drifting 1 kn toward 000°")
  expect bridge.press("K").contains("E  shoal, ice drifting")
  expect bridge.press("LLLLLLLL").contains("E  open water")
  expect bridge.press("v").contains("00°00.00'N 000°00.00'E")
}

test "a screen of any size can be drawn" (columns: u8, rows: u8, seed: u64) {
  var bridge = open(samples.random_chart(seed))
  bridge.session.resize((Int(columns) % 100, Int(rows) % 40))
  _ = bridge.press("Lv")
}
