// These tests run the real main on a simulated phone. Time is simulated, so waiting takes no time.
import extra/tui
import server/scenarios {
  CommandResult, HostProcess, becomes_true, read_file, run_command, start_command, write_file,
}
import ./helpers { choose, week_3, with_line }
import ./screens/phone { unwrapped }

const summary_file = "trace-results/amina.txt"
const week_3_menu: List<Text> = ["Doubling", "Countdown"]

// Older builds wrote these, and the tests rest on that, so never make them again with a newer one.
// The first is from before an attempt could end early. Its `e` was a mistake, and that build
// counted it as finished.
const progress_before_early_ends: [u8] = embed "before_early_ends.json"
const progress_before_sets: [u8] = embed "before_sets.json"
const summary_before_sets: [u8] = embed "before_sets.txt"

fn on_phone(scene: fn()) { scenarios.run(main, autostart: false, scene) }

fn screen(process: HostProcess) -> Text {
  var pane = tui.Pane.new(80, 24, 0)
  _ = pane.push(process.terminal_output().bytes)
  pane.frame(0).text()
}

// Types the keys, and waits for the screen to show all of the texts at once. Its spaces and line
// breaks are read as single spaces.
fn press(process: HostProcess, keys: Str, texts: [Str]) {
  process.type_text(keys)
  expect becomes_true(1s, () => {
    shown = unwrapped(screen(process))
    texts.all(text => shown.contains(text))
  })
}

fn start(arguments: Str = "Amina") -> HostProcess {
  process = start_command(arguments, has_terminal: true)
  expect becomes_true(5s, () => screen(process).contains("Countdown"))
  process
}

fn open_set(name: Str, contents: Str) -> HostProcess {
  write_file(name, contents)
  start("Amina --set {name}")
}

// Quits from the menu.
fn quit(process: HostProcess) {
  process.type_text("q")
  expect process.wait_for_exit(5s) == 0
}

fn summary_has(text: Str) -> Bool {
  read_file(summary_file) is some(saved) and saved.contains(text)
}

test "README.md's example gives the summary that it shows" with scenarios {
  on_phone(() => {
    process = start("Amina Otieno")
    press(process, "a1\r3\r3\r", ["1 1✓ 3✗ 3✗", "✗ Reversed assignment?"])
    press(process, "2\r3\r5\r" + "3\r8\r5\r" + "e\r", ["Done: 2 mistakes, 2 carried"])
    press(process, "q", ["Copy a value 2 wrong"])
    quit(process)

    saved = read_file("trace-results/amina_otieno.txt") else panic("it wasn't saved")
    expect saved.lines().filter(line => not line.ends_with(" EAT")).join("\n").trim_end() == """
      Fill In the Trace
      Student: Amina Otieno

      Exercises finished: 1 of 14
      With no mistake or hint: 0
      Attempts: 1

      Slips that fit the answers
        1 x Reversed assignment

      Copy a value: finished
        Steps: 3 (real run: 3)
        Right cells: 6
        Carried forward: 2
        Hints: 0
        Fresh mistakes: 2
          Step 1: a 3, not 8
          Step 1: b 3, not 8
            Reversed assignment?
      """
  })
}

test "an attempt is saved for the tutor, and is there the next time" with scenarios {
  on_phone(() => {
    first = start()
    press(first, choose("Copy a value") + "1 3 3 2  5 3 8  e ", ["Done: 2 mistakes, 2 carried"])
    first.type_text("q")
    quit(first)
    expect first.stdout().contains("summary is in {summary_file}")
    expect summary_has("Student: Amina\n") and summary_has("1 x Reversed assignment")
    expect screen(start("amina")).contains("2 wrong")
  })
}

test "an attempt that ended early is no score, even after a restart" with scenarios {
  on_phone(() => {
    first = start()
    press(first, choose("Copy a value") + "e ", ["end✗"])
    press(first, "q", ["Copy a value started"])
    expect becomes_true(1s, () => summary_has("Copy a value: ended early"))
    expect summary_has("Exercises finished: 0 of 14") and summary_has("Attempts: 1")
    expect summary_has("Step 1: line end, not 1")

    press(first, choose("Copy a value") + "1 7 8 2 7 4 3 11 4 e q", ["Copy a value 2 wrong"])
    quit(first)
    expect screen(start()).contains("Copy a value      2 wrong")
    expect summary_has("Exercises finished: 1 of 14") and summary_has("Attempts: 2")
  })
}

test "an early end that an earlier build saved as finished has ended early" with scenarios {
  on_phone(() => {
    write_file("trace-results/amina.json", progress_before_early_ends)
    expect screen(start()).contains("Copy a value      started")
    expect becomes_true(1s, () => summary_has("Copy a value: ended early"))
    expect summary_has("Exercises finished: 0 of 14")
  })
}

test "a marked row survives a kill" with scenarios {
  on_phone(() => {
    process = start()
    press(process, choose("Copy a value") + "1 7  ", ["7✗"])
    scenarios.wait(100ms)
    process.signal(:kill)
    expect summary_has("Copy a value: not finished") and summary_has("Step 1: a 7, not 8")
  })
}

test "a row that's typed just before Ctrl-C is saved" with scenarios {
  on_phone(() => {
    process = start()
    process.type_text(choose("Copy a value") + "1 7  \x03")
    expect process.wait_for_exit(5s) == 130 and summary_has("Step 1: a 7, not 8")
  })
}

test "two copies at once keep each other's attempts" with scenarios {
  on_phone(() => {
    copies = [start(), start()]
    for keys in [choose("Copy a value") + "1 7  ", "e ", "qq"] {
      for process in copies { process.type_text(keys) }
      scenarios.wait(20ms)
    }

    for process in copies { expect process.wait_for_exit(5s) == 0 }
    expect summary_has("Attempts: 2") and not summary_has("not finished")
  })
}

test "practice goes on while the disk is full, and is saved once there's room" with scenarios {
  on_phone(() => {
    process = start()
    scenarios.set_disk_fault(:full)
    press(process, choose("Copy a value") + "1 7  ", ["NOT SAVED"])
    press(process, "e q", ["Not saved: "])
    scenarios.set_disk_fault(:ok)
    expect becomes_true(15s, () => not screen(process).contains("Not saved"))
    expect summary_has("Copy a value: ended early")
  })
}

test "attempts that couldn't be saved are all kept, however many tries fail" with scenarios {
  on_phone(() => {
    process = start()
    scenarios.set_disk_fault(:full)
    press(process, choose("Copy a value") + "1 7  q" + choose("A broken swap") + "1 1  ", [
      "NOT SAVED",
    ])
    scenarios.wait(35s)
    scenarios.set_disk_fault(:ok)
    expect becomes_true(15s, () => summary_has("Step 1: a 7, not 8"))
    expect summary_has("Step 1: x 1, not 9")
  })
}

test "a summary that can't be saved in the end is printed" with scenarios {
  on_phone(() => {
    process = start()
    scenarios.set_disk_fault(:full)
    process.type_text(choose("Copy a value") + "1 7  qq")
    expect process.wait_for_exit(5s) == 1
    expect process.stdout().contains("Step 1: a 7, not 8")
      and process.stderr().contains("can't save")
  })
}

test "a summary that's missing is made again, in the chosen folder" with scenarios {
  on_phone(() => {
    first = start("Amina Otieno --folder class")
    first.type_text(choose("Copy a value") + "e q")
    quit(first)
    before = read_file("class/amina_otieno.txt") else panic("it wasn't saved")
    scenarios.remove_file("class/amina_otieno.txt")
    _ = start("Amina Otieno --folder class")
    expect becomes_true(1s, () => read_file("class/amina_otieno.txt") == before)
  })
}

test "progress that an earlier build saved is read, and summarized" with scenarios {
  on_phone(() => {
    write_file("trace-results/amina.json", progress_before_early_ends)
    process = start()
    quit(process)
    expect summary_has("""
        Steps: 1 (real run: 3)
        Right cells: 1
        Carried forward: 0
        Hints: 1
        Fresh mistakes: 3
          Step 1: a 3, not 8
          Step 1: b 3, not 8
            Reversed assignment?
          Step 2: line end, not 2
      """)
  })
}

test "damaged progress stops the program, and isn't overwritten" with scenarios {
  on_phone(() => {
    write_file("trace-results/amina.json", "oops")
    outcome = run_command("Amina", has_terminal: true)
    expect outcome.exit_code == 1 and outcome.stderr.contains("amina.json")
    expect read_file("trace-results/amina.json") == "oops"
  })
}

test "a summary whose progress is missing stops the program, and isn't overwritten" with scenarios {
  on_phone(() => {
    first = start()
    first.type_text(choose("Copy a value") + "e q")
    quit(first)
    scenarios.remove_file("trace-results/amina.json")

    second = start_command("Amina", has_terminal: true)
    scenarios.wait(1s)
    expect summary_has("Copy a value: ended early")
    expect second.wait_for_exit(5s) == 1 and second.stderr().contains(summary_file)

    scenarios.remove_file(summary_file)
    _ = start()
  })
}

test "if the progress goes missing during practice, saving waits until it's back" with scenarios {
  on_phone(() => {
    process = start()
    process.type_text(choose("Copy a value") + "e q")
    expect becomes_true(1s, () => summary_has("Copy a value: ended early"))
    saved = read_file("trace-results/amina.json") else panic("it wasn't saved")
    scenarios.remove_file("trace-results/amina.json")
    press(process, choose("A broken swap") + "e q", ["Not saved: the .txt has no .json beside it."])
    expect summary_has("Copy a value: ended early")

    write_file("trace-results/amina.json", saved)
    expect becomes_true(15s, () => summary_has("Attempts: 2"))
  })
}

test "it needs a name and a terminal" with scenarios {
  on_phone(() => {
    expect run_command("").exit_code == 2 and run_command("../x").exit_code == 2
    outcome = run_command("Amina")
    expect outcome.exit_code == 1 and outcome.stderr.contains("can't use the terminal")
  })
}

test "SIGTERM puts the terminal back, and loses nothing" with scenarios {
  on_phone(() => {
    process = start()
    press(process, choose("Copy a value") + "1 7  ", ["7✗"])
    process.signal(:term)
    expect process.wait_for_exit(10s) == 143
    expect not screen(process).contains("7✗") and summary_has("Step 1: a 7, not 8")
  })
}

test "--check needs no name or terminal, and only says that a sound set is ready" with scenarios {
  on_phone(() => {
    write_file("week3.txt", week_3)
    for name in ["", "Amina "] {
      expect run_command("{name}--check week3.txt")
        == CommandResult { exit_code: 0, stdout: "Week 3 is ready.\n" }
    }

    expect read_file(summary_file) is none
  })
}

test "a set that's faulty or missing is refused, and nothing is saved" with scenarios {
  command = each("--check", "Amina --set")
  on_phone(() => {
    write_file("bad.txt", with_line(with_line(week_3, 5, "start n = 0, go = 0"), 12, "x = z"))
    stderr = """
      bad.txt:5: from this start, the run doesn't end within 50 steps
      bad.txt:12: "z" isn't a variable from the start line, or a whole number from -9999 to 9999

      """
    expect run_command("{command} bad.txt") == CommandResult { exit_code: 1, stderr }
    expect run_command("{command} gone.txt")
      == CommandResult { exit_code: 1, stderr: "gone.txt: no such file or folder\n" }
    expect read_file(summary_file) is none
  })
}

test "--set opens a set, and can't be given with --check" with scenarios {
  on_phone(() => {
    write_file("week3.txt", week_3)
    expect run_command("Amina --set week3.txt --check week3.txt").exit_code == 2
    expect screen(start("Amina --set week3.txt")).contains("a Doubling\nb Countdown\n")
  })
}

fn finish_doubling() {
  process = open_set("week3.txt", week_3)
  press(process, "", ["Week 3 a Doubling b Countdown Press"])
  press(process, choose("Doubling", week_3_menu) + "1 3 0 2 6 0 3 6 1 1 6 1 e ", [
    "1 1✓ 3✓ 0✓ 2 2✓ 6✓ 0✓ 3 3✓ 6✓ 1✓ 4 1✓ 6✓ 1✓ 5 end✓",
  ])
  press(process, "q", ["a Doubling ✓"])
  quit(process)
  expect summary_has("Doubling: finished")
  expect summary_has("EAT\n  Set: Week 3\n  Start: n = 3, go = 0\n  Steps: 4 (real run: 4)")
}

fn take_the_second_start() {
  looking = open_set("week3.txt", week_3)
  press(looking, choose("Doubling", week_3_menu), ["start 5 0"])
  press(looking, "q", ["a Doubling ✓"])
  quit(looking)

  process = open_set("week3.txt", week_3)
  press(process, choose("Doubling", week_3_menu) + "1 5 0 hh", [
    "start 5 0 1 1✓ 5✓ 0✓",
    "5 < 5 is false. No line is left to run, so type e.",
  ])
  press(process, "2 10 0 ", ["2 2✗ 10~ 0~", "Extra loop pass?"])
  press(process, "3 10 1 1 10 1 e ", ["3 3~ 10~ 1~ 4 1~ 10~ 1~ 5 end✓"])
  press(process, "q" + choose("Doubling", week_3_menu), ["start 3 0"])
  press(process, "q", ["a Doubling ✓"])
  quit(process)
  expect summary_has("Start: n = 5, go = 0\n  Steps: 4 (real run: 1)")
}

fn slip_in_countdown_and_go_without_the_file() {
  process = open_set("week3.txt", week_3)
  press(process, choose("Countdown", week_3_menu) + "1 2 2 ", ["1✓ 2✗ 2✗", "Reversed assignment?"])
  press(process, "e ", ["end✓"])
  press(process, "q", ["b Countdown 2 wrong"])
  quit(process)

  scenarios.remove_file("week3.txt")
  built_in = start()
  press(built_in, "", ["a Copy a value b", "h Countdown i", "n A loop in a loop"])
  quit(built_in)
  expect summary_has("Exercises finished: 0 of 14") and summary_has("1 x Reversed assignment")
  expect summary_has("Attempts: 3\nWeek 3: 2 of 2 finished")
}

fn change_doubling_and_change_it_back() {
  changed = open_set("copy.txt", with_line(week_3, 6, "while n < 9"))
  press(changed, choose("Doubling", week_3_menu), ["start 3 0"])
  press(changed, "q", ["a Doubling b Countdown 2 wrong"])
  quit(changed)
  expect summary_has("Attempts: 3\nWeek 3: 1 of 2 finished") and summary_has("y = 7\n  Steps")
  for n in [3, 5] {
    expect summary_has("Start: n = {n}, go = 0\n  Since changed or removed")
  }

  lines = week_3.lines()
  reordered = (lines[..2] + lines[9..] + lines[2..9]).join("\r\n").replace("n = n", "n  =  n")
  restored = open_set("other.txt", reordered)
  press(restored, "", ["a Countdown 2 wrong b Doubling ✓"])
  quit(restored)
  expect summary_has("Week 3: 2 of 2 finished") and not summary_has("Since changed or removed")
}

test "a student's work at a set lasts through restarts, changes and another set" with scenarios {
  on_phone(() => {
    finish_doubling()
    expect summary_has("0 of 14\nWith no mistake or hint: 0\nAttempts: 1\nWeek 3: 1 of 2 finished")
    take_the_second_start()
    slip_in_countdown_and_go_without_the_file()
    change_doubling_and_change_it_back()

    revision = open_set("revision.txt", with_line(week_3, 1, "set Revision"))
    press(revision, "", ["a Doubling b Countdown Press"])
    scenarios.wait(1s)
    expect summary_has("Attempts: 3\nWeek 3: 2 of 2 finished\nRevision: 0 of 2 finished")
  })
}

test "work that was saved before there were sets reads exactly as it did" with scenarios {
  on_phone(() => {
    write_file("trace-results/amina.json", progress_before_sets)
    write_file(summary_file, summary_before_sets)
    finish_doubling()
    press(start(), "", ["a Copy a value 2 wrong"])
    scenarios.wait(1s)
    expect summary_has("Exercises finished: 1 of 14") and summary_has("Week 3: 1 of 2 finished")

    heading = summary_before_sets.find_bytes("Copy a value") else panic("it has that attempt")
    expect summary_has(summary_before_sets[heading..].utf8_lossy())
  })
}

test "a set that's opened while the disk is full is saved once there's room" with scenarios {
  on_phone(() => {
    write_file("week3.txt", week_3)
    scenarios.set_disk_fault(:full)
    press(start("Amina --set week3.txt"), choose("Countdown", week_3_menu) + "e ", ["NOT SAVED"])
    scenarios.set_disk_fault(:ok)
    expect becomes_true(15s, () => summary_has("Attempts: 1\nWeek 3: 0 of 2 finished"))
  })
}
