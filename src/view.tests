// These tests type at the view, with no terminal.

type Bridge { app: App, session: ui.Session }

fn open(take app: App = App {}) -> Bridge {
  var bridge = Bridge { app, session: ui.Session.new((80, 24)) }
  _ = bridge.press("")
  bridge
}

// Returns the text on the screen after these keys are typed.
fn Bridge.press(edit self, typed: Str) -> Text {
  @session.send_keys(typed, uses_alt: false)
  @session.render((edit provider) => with ui.View = edit provider { show(edit @app) }).text()
}

test "the cursor starts off Oulu, and the arrows move it" {
  var bridge = open()
  expect bridge.press("").contains("65°00.00'N 024°00.00'E")
  expect bridge.press("\x1b[C\x1b[A").contains("65°00.25'N 024°00.77'E")
}

test "the cursor comes back to the same point after the map has scrolled" {
  var bridge = open()
  _ = bridge.press("lk")
  start = bridge.app.cursor
  _ = bridge.press("LLLLLLLLLKKKKKKKjjjjJJJJJJHHHHHHHHH")
  expect bridge.app.cursor == start
}

test "the cursor stops at the edge of the world" {
  expect open().press("-".repeat(20) + "KL".repeat(20)).contains("85°00.00'N 180°00.00'E")
}
