// These tests run the real main on a simulated machine.
import extra/tui
import server/scenarios { CommandResult, HostProcess, becomes_true, run_command, start_command }
import ./samples { small_kitchen, timed_kitchen }

fn in_kitchen(scene: fn()) {
  scenarios.run(main, autostart: false, files: [("kitchen", small_kitchen)], scene)
}

fn words_on(screen: HostProcess) -> Text {
  var pane = tui.Pane.new(80, 24, 0)
  _ = pane.push(screen.terminal_output().bytes)
  pane.frame(0).text().words().list().join(" ")
}

fn comes_to_show(screen: HostProcess, text: Str) -> Bool {
  becomes_true(5s, () => words_on(screen).contains(text))
}

fn start_screen() -> HostProcess {
  screen = start_command("kitchen log", has_terminal: true)
  expect comes_to_show(screen, "Soup")
  screen
}

test "the evening carries on after a kill" with scenarios {
  in_kitchen(() => {
    first = start_screen()
    first.type_text("11")
    expect comes_to_show(first, "Order k2")
    first.signal(:kill)
    second = start_screen()
    expect comes_to_show(second, "Soup 2 broth")
    second.type_text("q")
    expect second.wait_for_exit(1s) == 0
  })
}

test "two screens at once can't sell the same portion" with scenarios {
  in_kitchen(() => {
    screens = [start_screen(), start_screen()]
    for screen in screens { screen.type_text("333") }
    for screen in screens { expect comes_to_show(screen, "Steak 0 steaks") }
    for screen in screens {
      screen.type_text("q")
      expect screen.wait_for_exit(5s) == 0
    }

    lines = (scenarios.read_file("log") else "").lines().map(line => "{line.cut(' ').1 else ""}")
    expect lines == List.filled_by(4, index => "order k{index + 1} Steak")
  })
}

test "two screens at once can't both add the same pot" with scenarios {
  in_kitchen(() => {
    scenarios.write_file("kitchen", timed_kitchen)
    screens = [start_screen(), start_screen()]
    screens[0].type_text("bs")
    expect comes_to_show(screens[0], "Started a pot")
    for screen in screens { screen.type_text("brq") }
    for screen in screens { expect screen.wait_for_exit(5s) == 0 }

    lines = (scenarios.read_file("log") else "").lines().map(line => "{line.cut(' ').1 else ""}")
    expect lines == ["start broth", "ready broth"]
    expect comes_to_show(start_screen(), "Soup 12 broth")
  })
}

test "two screens at once can't both change an order to the last steak" with scenarios {
  in_kitchen(() => {
    scenarios.write_file("kitchen", small_kitchen.replace("have 4,", "have 1,"))
    screens = [start_screen(), start_screen()]
    screens[0].type_text("11")
    for screen in screens { expect comes_to_show(screen, "k2 Soup waiting") }

    // End selects Steak, and on the second screen the second order too.
    screens[0].type_text("\x1b[Fe")
    screens[1].type_text("\x1b[F\t\t\x1b[Fe")
    for number, screen in screens { expect comes_to_show(screen, "Order: k{number + 1}") }
    for screen in screens { screen.type_text("\rq") }
    for screen in screens { expect screen.wait_for_exit(5s) == 0 }

    expect (scenarios.read_file("log") else "").count(" change ") == 1
    expect comes_to_show(start_screen(), "Steak 0 steaks")
  })
}

test "Ctrl-C isn't a success" with scenarios {
  in_kitchen(() => {
    screen = start_screen()
    screen.type_text("\x03")
    expect screen.wait_for_exit(1s) == 130
  })
}

test "the terminal is put back after SIGTERM" with scenarios {
  in_kitchen(() => {
    screen = start_screen()
    screen.signal(:term)
    expect screen.wait_for_exit(1s) == 143
    expect screen.terminal_output().contains("\x1b[?1049l")  // This leaves the alternate screen.
  })
}

fn failure(message: Str) -> CommandResult {
  CommandResult { exit_code: 1, stderr: "portions: {message}\n" }
}

test "it says why it can't start" with scenarios {
  in_kitchen(() => {
    scenarios.write_file("bad", "closes: 22:00\ndish Air: price 5\n")
    expect run_command("bad log") == failure("bad: line 2: Air has no ingredients")
    expect run_command("absent log") == failure(`"absent": no such file or folder`)
    expect run_command("kitchen kitchen") == failure("the log can't be the kitchen file")
    expect run_command("kitchen log").stderr.contains("can't use the terminal")
    expect run_command("kitchen").exit_code == 2
  })
}

test "it doesn't start in a time zone that it doesn't know" with scenarios {
  in_kitchen(() => {
    outcome = run_command("TZ=Nowhere/Land kitchen log")
    expect outcome.exit_code == 1
    expect outcome.stderr.starts_with("portions:") and outcome.stderr.contains("Nowhere/Land")
  })
}
