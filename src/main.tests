// These tests run the real main on a simulated machine, where waiting takes no time.
import tasks
import extra/tui
import server/scenarios {
  HostProcess, becomes_true, main_host, read_file, run_command, start_command, write_file,
}
import ./bay { toward }
import ./chart { Chart }
import ./export

// The keys that draw a triangle of fixed ice, and a channel.
const ice = "fL K\r"
const channel = "cHH\r"

fn screen(program: HostProcess, columns: Size = 80) -> Text {
  var pane = tui.Pane.new(columns, 24, 0)
  _ = pane.push(program.terminal_output().bytes)
  pane.frame(0).text()
}

// Types the keys, and waits for the screen to show the text.
fn press(program: HostProcess, keys: Str, expected: Str) {
  program.type_text(keys)
  expect becomes_true(2s, () => screen(program).contains(expected))
}

// This sequence leaves the full screen.
fn has_put_terminal_back(program: HostProcess) -> Bool {
  program.terminal_output().contains("\x1b[?1049l")
}

// How many times a program that's still running has left the full screen.
fn suspensions(program: HostProcess) -> Int { program.terminal_output().count("\x1b[?1049l") }

fn launch(arguments: Str = "bay.json") -> HostProcess {
  program = start_command(arguments, has_terminal: true)
  press(program, "", "Start")
  program
}

// Returns the number of fields and of channels in the file.
fn saved_counts() -> (Int, Int) {
  saved = chart_json.decode(read_file("bay.json") else "\{}")
  (saved.fields.size, saved.channels.size)
}

test "a chart is saved at the starting hour, and is there the next time" with scenarios {
  scenarios.run(main, autostart: false, () => {
    first = launch()
    first.type_text("dL K\r1 90\r{channel}}q")
    expect first.wait_for_exit(1s) == 0 and has_put_terminal_back(first)
    expect chart_json.decode(read_file("bay.json") else "").fields[0].outline.corners[0]
      == App.new(Chart {}).cursor
    press(launch(), "", "nm whole")
  })
}

test "the chart is saved however the program is stopped" with scenarios {
  scenarios.run(main, autostart: false, () => {
    interrupted = launch()
    interrupted.type_text("{ice}\x03")
    expect interrupted.wait_for_exit(1s) == 130 and saved_counts() == (1, 0)

    terminated = launch()
    press(terminated, channel, "C1")
    terminated.signal(:term)
    _ = terminated.wait_for_exit(1s)
    expect saved_counts() == (1, 1) and has_put_terminal_back(terminated)

    killed = launch()
    press(killed, channel, "C2")
    _ = tasks.sleep(500ms)
    killed.signal(:kill)
    expect saved_counts() == (1, 2)
  })
}

// Keys that each finish a change to this chart, where the cursor starts in drifting ice.
const changes = [ice, channel, "sL K\r", "dL K\r1 90\r", "x", "m1 0\r", "]w1 0\r", "]W1 0\r"]
const before_changes = Chart { fields: [bay.west_field(toward(90))] }

// Keys that leave the mate in the middle of something else.
const distractions = ["", "?", "g", "cL", "p"]

test "any change is in the file by the time it's suspended, whatever is on the screen"
    with scenarios {
  (change, distraction) = (each(changes), each(distractions))
  scenarios.run(main, autostart: false, () => {
    original = chart_json.encode(before_changes)
    write_file("bay.json", original)
    program = launch()

    // It isn't really stopped here, so this looks as soon as it has left the screen.
    for earlier, keys in ["{change}{distraction}", "\x1b0u", "r"] {
      program.type_text("{keys}\x1a")
      for _ in 0..100 {
        if suspensions(program) == earlier { _ = tasks.sleep(1ms) }
      }

      is_undone = keys.ends_with("u")
      expect suspensions(program) == earlier + 1
      expect (read_file("bay.json") == original) == is_undone
      program.signal(:cont)
    }
  })
}

test "a save that fails at Ctrl-Z is reported on resuming, and is tried again" with scenarios {
  scenarios.run(main, autostart: false, () => {
    program = launch()
    main_host().edit_disk(disk => disk.free_bytes = 0)
    press(program, "{ice}\x1a", "NOT SAVED")
    expect suspensions(program) == 1
    main_host().edit_disk(disk => disk.free_bytes = 1 << 20)
    expect becomes_true(1s, () => not screen(program).contains("NOT SAVED"))
    expect saved_counts() == (1, 0)
  })
}

test "a full disk is reported until there's room again" with scenarios {
  scenarios.run(main, autostart: false, () => {
    program = launch()
    main_host().edit_disk(disk => disk.free_bytes = 0)
    press(program, ice, "NOT SAVED")
    main_host().edit_disk(disk => disk.free_bytes = 1 << 20)
    expect becomes_true(1s, () => not screen(program).contains("NOT SAVED"))
    expect saved_counts() == (1, 0)
  })
}

test "whatever the disk does, a finished shape is saved or the mate is told" with scenarios {
  scenarios.run(main, autostart: false, () => {
    program = launch()
    program.type_text(ice)
    expect becomes_true(1s, () => saved_counts() == (1, 0))

    var exit_code: Int? = none
    simulate(() => {
      program.type_text("{channel}q")
      exit_code = program.wait_for_exit(10m)
    })

    // If it's killed, it can't say anything, but the file still has one chart or the other.
    expect saved_counts() == (1, 1) or (saved_counts() == (1, 0) and exit_code != 0)
    if exit_code == 1 {
      expect program.terminal_output().contains("so it's printed above")
    }

    expect exit_code is some(0 | 1 | 137)
  })
}

test "when two copies change a chart at once, one is saved and the other is printed"
    with scenarios {
  scenarios.run(main, autostart: false, () => {
    (first, second) = (launch(), launch())
    first.type_text("{ice}q")
    second.type_text("{channel}q")
    codes = (first.wait_for_exit(3s), second.wait_for_exit(3s))
    expect (codes, saved_counts()) == ((0, 1), (1, 0))
      or (codes, saved_counts()) == ((1, 0), (0, 1))
    printed = (if codes.0 == 1 { first } else { second }).terminal_output()
    expect printed.contains(`"corners"`)
      and printed.contains("another program has changed the file")
  })
}

test "a file that isn't a chart is left alone" with scenarios {
  scenarios.run(main, autostart: false, () => {
    write_file("bay.json", "shopping list")
    result = run_command("bay.json")
    expect result.exit_code == 1 and result.stderr.contains("can't open the chart")
    expect read_file("bay.json") == "shopping list"
  })
}

test "it says so if there's no terminal" with scenarios {
  scenarios.run(main, autostart: false, () => {
    result = run_command("bay.json")
    expect result.exit_code == 1 and result.stderr.contains("can't use the terminal")
    expect read_file("bay.json") is none
  })
}

test "e exports the hour that's shown, even if more keys follow at once" with scenarios {
  scenarios.run(main, autostart: false, () => {
    program = launch()
    press(program, "e", "no channel to export")
    press(
      program,
      "{channel}}e]e",
      "Exported 1 usable stretch and 0 gaps to bay-h007.csv, .gpx and .txt",
    )

    // That's the chart's nearest point to 65°N, which is a tenth of a metre away.
    expect (read_file("bay-h006.csv") else "").contains("6,C1-S1,usable,1,64.999999,24.000000,270,")
    expect (read_file("bay-h007.gpx") else "").contains("At +7 h: open water")
    expect (read_file("bay-h006.txt") else "").starts_with("bay at +6 h\n")
  })
}

test "exports can go to another folder, and one that fails says so" with scenarios {
  scenarios.run(main, autostart: false, () => {
    program = launch("./bay.json --export-to plotter")
    press(program, "{channel}e", "Exported")
    expect read_file("plotter/bay-h000.gpx") is not none
    main_host().edit_disk(disk => disk.free_bytes = 0)
    press(program, "]e", "NOT EXPORTED")

    // The warning stays until that hour has been exported.
    main_host().edit_disk(disk => disk.free_bytes = 1 << 20)
    press(program, "]e", "bay-h002.csv, .gpx and .txt")
    expect screen(program).contains("NOT EXPORTED at +1 h")
    program.type_text("[eq")
    expect program.wait_for_exit(1s) == 0
  })
}

fn list_at_18() -> Text {
  export.to_text(bay.at_hour(bay.parting_neighbors(), 18), "bay")
}

test "e writes the radio list beside the other two files, and names all three" with scenarios {
  scenarios.run(main, autostart: false, () => {
    write_file("bay.json", chart_json.encode(bay.parting_neighbors()))
    press(launch(), "}}}e", "Exported 2 usable stretches and 1 gap to bay-h018.csv, .gpx and .txt")
    expect read_file("bay-h018.txt") == list_at_18()
  })
}

const counts_at_12 = "Exported 7 usable stretches and 4 gaps to "
const endings_at_12 = "-h012.csv, .gpx and .txt"

// Opens the example under this name at 80 columns, and exports hour 12.
fn export_example(name: Str) -> HostProcess {
  write_file("{name}.json", bay.example)
  program = launch("{name}.json")
  press(program, "}}e", "Exported")
  program
}

test "the example is exported as README.md shows" with scenarios {
  scenarios.run(main, autostart: false, () => {
    expect message_at(export_example("bay"), 80) == "{counts_at_12}bay{endings_at_12}"
    expect (read_file("bay-h012.txt") else "").lines()[..10] == [
      "bay at +12 h",
      "",
      "C1-S1 usable: shore-fixed ice",
      "1. 65°02.4'N 024°40.8'E",
      "2. 65°03.9'N 024°28.8'E",
      "3. 65°03.8'N 024°21.2'E",
      "",
      "C1-G1 gap: sheared apart, with 3.7 nm of ice to break",
      "1. 65°03.8'N 024°21.2'E",
      "2. 65°00.2'N 024°19.1'E",
    ]
  })
}

// The bottom line, once the terminal has been made this wide.
fn message_at(program: HostProcess, columns: Size) -> Text {
  program.resize(columns, 24)
  _ = tasks.sleep(100ms)
  screen(program, columns).lines()[23].trim_end()
}

test "a long chart name is shortened in the export's message, and not in the files' names"
    with scenarios {
  (name, shown) = each(
    ("bothnia-2027-01-07", "bothnia-2027-…"),
    ("a".repeat(100), "aaaaaaaaaaaaa…"),
    ("bay", "bay"),
  )

  scenarios.run(main, autostart: false, () => {
    expect message_at(export_example(name), 80) == "{counts_at_12}{shown}{endings_at_12}"
    for kind in ["csv", "gpx", "txt"] { expect read_file("{name}-h012.{kind}") is not none }
  })
}

test "the export's message has all of a dated name at 100 columns, and still its counts at 60"
    with scenarios {
  scenarios.run(main, autostart: false, () => {
    program = export_example("bothnia-2027-01-07")
    expect message_at(program, 100) == "{counts_at_12}bothnia-2027-01-07{endings_at_12}"
    expect message_at(program, 60) == "{counts_at_12}…-h012.csv, .gpx …"
  })
}

// Letters that take one to four bytes, and the columns that each fills.
const letters: List<(Text, Size)> = [("a", 1), ("ä", 1), ("a\u{308}", 1), ("氷", 2), ("🚢", 2)]

test "whatever the name, the counts and the width, the export's message loses only some of the name" (
  choices: List<u8>,
  channels: u8,
  extra_columns: u8,
) with scenarios {
  spelling = [letters[0]] + choices.first_items(50).map(choice => letters[choice % letters.size])
  name = spelling.map(letter => letter.0).join("")
  drawn = Chart { channels: List.filled(2 + Int(channels) % 120, bay.inside_west()) }
  counts = "Exported {drawn.channels.size} usable stretches and 0 gaps to "
  endings = "-h000.csv, .gpx and .txt"
  scenarios.run(main, autostart: false, () => {
    write_file("{name}.json", chart_json.encode(drawn))
    program = launch("{name}.json")
    press(program, "e", "Exported")

    // The terminal grows and shrinks while the message is on it.
    for columns in [80 + Size(extra_columns) % 60, 80] {
      room = columns - counts.size - endings.size
      var kept = spelling.size
      while spelling[..kept].sum(letter => letter.1) + Int(kept < spelling.size) > room {
        kept -= 1
      }

      start = spelling[..kept].map(letter => letter.0).join("")
      expect message_at(program, columns)
        == "{counts}{start}{if kept < spelling.size { "…" } else { "" }}{endings}"
    }
  })
}

test "the radio list goes to the exports' folder, and replaces an earlier one whole"
    with scenarios {
  scenarios.run(main, autostart: false, () => {
    write_file("charts/bay.json", chart_json.encode(bay.parting_neighbors()))
    write_file("out/bay-h018.txt", "an earlier list\n".repeat(100))
    press(launch("charts/bay.json --export-to out"), "}}}e", "Exported")
    expect read_file("out/bay-h018.txt") == list_at_18()
    for kind in ["csv", "gpx", "txt"] {
      expect read_file("out/bay-h018.{kind}") is not none and read_file("bay-h018.{kind}") is none
    }
  })
}

test "an export has failed if its radio list can't be written" with scenarios {
  scenarios.run(main, autostart: false, () => {
    write_file("bay.json", chart_json.encode(bay.parting_neighbors()))
    write_file("bay-h018.txt/in-the-way", "")
    program = launch()
    press(program, "}}}e", "NOT EXPORTED at +18 h")
    expect not screen(program).contains("Exported")
    program.type_text("q")
    expect program.wait_for_exit(1s) == 1
    expect program.terminal_output().contains("hour 18 wasn't exported")
  })
}

test "an export that fails says so, even if q follows at once" with scenarios {
  scenarios.run(main, autostart: false, () => {
    program = launch()
    press(program, "{channel}e", "Exported")
    expect becomes_true(1s, () => saved_counts() == (0, 1))
    main_host().edit_disk(disk => disk.free_bytes = 0)
    program.type_text("eq")
    expect program.wait_for_exit(1s) == 1
    expect program.terminal_output().contains("hour 0 wasn't exported")
  })
}

test "whatever the disk does, every export is written or the mate is told" with scenarios {
  scenarios.run(main, autostart: false, () => {
    program = launch()
    press(program, "{channel}e{channel}", "C2")
    expect becomes_true(1s, () => saved_counts() == (0, 2))

    var exit_code: Int? = none
    simulate(() => {
      program.type_text("e]eq")
      exit_code = program.wait_for_exit(10m)
    })

    // After SIGTERM it ends by that signal, with 143. If it's killed, it can't say anything.
    expect exit_code is some(0 | 1 | 137 | 143)
    for hour in 0..2 {
      written = ["csv", "gpx", "txt"].count(
        kind => (read_file("bay-h00{hour}.{kind}") else "").contains("C2-S1")
      )
      is_told = exit_code is some(1 | 143)
        and program.terminal_output().contains("hour {hour} wasn't exported")

      // SIGTERM can come before the key has been read.
      expect written == 3 or is_told or exit_code == 137 or (exit_code == 143 and written == 0)
    }
  })
}

test "an export that SIGTERM cuts short says so" with scenarios {
  scenarios.run(main, autostart: false, () => {
    program = launch()
    press(program, channel, "C1")
    expect becomes_true(1s, () => saved_counts() == (0, 1))
    simulate(replay: "sigterm(write, 1)", () => {
      program.type_text("e")
      expect program.wait_for_exit(10m) == 143
    })

    expect program.terminal_output().contains("hour 0 wasn't exported")
  })
}

test "a turn is saved, and is the same when the chart is opened again" with scenarios {
  scenarios.run(main, autostart: false, () => {
    drawn = Chart { fields: [bay.west_field(toward(180))], channels: [bay.inside_west()] }
    write_file("bay.json", chart_json.encode(drawn))
    first = launch()
    first.type_text("g65.01 23.85\r}}w0.2 E\r}}eq")
    expect first.wait_for_exit(1s) == 0
    exported = read_file("bay-h024.csv") else ""
    expect exported.count(",ice drifting 0.20 kn toward 090°") == 2
    write_file("bay-h024.csv", "")

    second = launch()
    press(second, "g65.01 23.85\rt[", "toward 180° until +12 h")
    press(second, "]}}e", "Exported 1 usable stretch and 0 gaps to bay-h024.csv")
    expect read_file("bay-h024.csv") == exported
    press(second, "t", "+12 h")
  })
}

test "a turn that's refused, at a prompt or in the file, leaves the file alone" with scenarios {
  scenarios.run(main, autostart: false, () => {
    saved = chart_json.encode(bay.against_the_shore())
    write_file("bay.json", saved)
    program = launch()
    press(program, "g65.05 24.2\r}w", "can't turn")
    press(program, "g65.05 23.8\rwnone\r", "no turn to remove")
    program.type_text("\x1b")
    expect becomes_true(2s, () => not screen(program).contains("Esc cancel"))
    press(program, "}Wfixed\r", "can't fix ice")
    program.type_text("\x03")
    expect program.wait_for_exit(1s) == 130 and read_file("bay.json") == saved

    damaged = saved.replace(`"hour": 12`, `"hour": 241`)
    write_file("bay.json", damaged)
    result = run_command("bay.json")
    expect result.exit_code == 1 and result.stderr.contains("a turn's hour is 1 to 240")
    expect read_file("bay.json") == damaged
  })
}
