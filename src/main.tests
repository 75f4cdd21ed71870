// These tests run the real main on a simulated machine.
import random
import sim
import extra/tui
import server/scenarios {
  HostProcess, becomes_true, power_loss, read_file, wait, run_command, start_command, write_file,
}
import ./desk { ctrl_c, ctrl_q, ctrl_u, delete, down, escape, right }
import ./headings { loads_heading, stopes_heading }
import ./model { Mine, Name }
import ./sample_files

const stopes = stopes_heading + """
  North,2027-01-04 06:00,20,1
  South,2027-01-04 06:00,500,25
  """
const loads = loads_heading + """
  B1,2027-01-04 07:00,LHD-1,12,
  B2,2027-01-04 07:10,LHD-2,13,
  """
const arguments = "stopes.csv loads.csv"

fn in_office(scene: fn()) {
  scenarios.run(
    main,
    autostart: false,
    files: [("stopes.csv", stopes), ("loads.csv", loads)],
    scene,
  )
}

fn screen(clerk: HostProcess) -> Text {
  var pane = tui.Pane.new(80, 24, 0)
  _ = pane.push(clerk.terminal_output().bytes)
  pane.frame(0).text()
}

// Types the keys, and waits for the screen to show the text.
fn press(clerk: HostProcess, keys: Str, expected: Str) {
  clerk.type_text(keys)
  expect becomes_true(5s, () => screen(clerk).contains(expected))
}

fn start_clerk() -> HostProcess {
  clerk = start_command(arguments, has_terminal: true)
  press(clerk, "", "Unallocated")
  clerk
}

test "Ctrl-Q quits, and Ctrl-C isn't a success" with scenarios {
  (key, exit_code) = each((ctrl_q, 0), (ctrl_c, 130))
  in_office(() => {
    clerk = start_clerk()
    clerk.type_text(key)
    expect clerk.wait_for_exit(5s) == exit_code
  })
}

test "it says why it can't start" with scenarios {
  in_office(() => {
    expect run_command("").exit_code == 2
    no_terminal = run_command(arguments)
    expect no_terminal.exit_code == 1 and no_terminal.stderr.contains("can't use the terminal")

    missing = run_command("stopes.csv other.csv", has_terminal: true)
    expect missing.exit_code == 1 and missing.stderr.contains("other.csv: no such file")

    write_file("stopes.csv", stopes + "\nnorth,2027-01-05 06:00,1,1")
    mistake = run_command(arguments, has_terminal: true)
    expect mistake.exit_code == 1
      and mistake.stderr == "assigner: stopes.csv, line 4: north is listed twice\n"
  })
}

// Expects the picker to refuse these files, with a message that starts so.
fn expect_refused(stopes_text: Str, loads_text: Str, message: Str) {
  in_office(() => {
    write_file("stopes.csv", stopes_text)
    write_file("loads.csv", loads_text)
    refused = run_command(arguments, has_terminal: true)
    expect refused.exit_code == 1 and refused.stderr.starts_with("assigner: {message}")
  })
}

test "a row that only looks like a planned stope is refused" with scenarios {
  (row, problem) = each(
    ("1090 North 2,planned,5200,260", "fired_at has to be a time"),
    ("1090 North 2,,lots,260", "fired_tonnes has to be"),
    ("1090 North 2,,5200,-1", "tolerance_tonnes has to be"),
    ("1090 North 2,2027-01-02 06:00,,260", "fired_tonnes has to be"),
    ("1090 North 2,2027-01-02 06:00,5200, ", "tolerance_tonnes has to be"),
    ("1090 north 1,,5200,260", "1090 north 1 is listed twice"),
    (",,5200,260", "stope is blank"),
    ("1090 North 2", "a row has a different number of cells"),
  )
  expect_refused(
    "{sample_files.stopes}{row}\n",
    sample_files.loads,
    "stopes.csv, line 8: {problem}",
  )
}

test "a load still needs its time" with scenarios {
  undated = sample_files.loads.replace("B2109,2027-01-03 08:12", "B2109,")
  expect_refused(sample_files.stopes, undated, "loads.csv, line 10: drawn_at has to be a time")
}

test "a stope that isn't listed is reported only if there's no other mistake" with scenarios {
  misspelled = sample_files.with_stope(sample_files.loads, "B2102", "1040 Nrth 1")
  (loads_text, mistake) = each(
    (misspelled.replace("08:12,LHD-03,12.8", "08:12,LHD-03,lots"), "line 10: tonnes has to be"),
    (misspelled, "line 3: there's no stope called 1040 Nrth 1"),
  )
  expect_refused(sample_files.stopes, loads_text, "loads.csv, {mistake}")
}

test "the stopes aren't all planned if their file has no fired_at column" with scenarios {
  expect_refused(
    "stope,fired_tonnes,tolerance_tonnes\n1040 North 1,120,6\n",
    sample_files.loads,
    "stopes.csv, line 1: there's no column called fired_at",
  )
}

// Returns the loads file with these stopes for its two loads.
fn loads_in(first: Str, second: Str) -> Text {
  loads.replace("12,", "12,{first}").replace("13,", "13,{second}")
}

// Keys arrive together if they're typed during a save, or over a slow link.
test "Esc and the key after it both count when they arrive together" with scenarios {
  in_office(() => {
    press(start_clerk(), "nor{escape}s\r", "Assigned B1")
    expect read_file("loads.csv") == loads_in("South", "")
  })
}

test "the work carries on where it was after a signal" with scenarios {
  in_office(() => {
    clerk = start_clerk()
    press(clerk, "nor\r", "Assigned B1")
    clerk.signal(each(:term, :kill))
    expect clerk.wait_for_exit(10s) is not none

    press(start_clerk(), "nor\r", "North has room for 9 t")
    expect read_file("loads.csv") == loads_in("North", "")
  })
}

test "whatever fails, the file is whole, and has what the screen said was done" with scenarios {
  in_office(() => {
    clerk = start_clerk()
    simulate(() => {
      clerk.type_text("nor\r")
      wait(30s)
    })

    was_reported = screen(clerk).contains("Assigned B1")
    power_loss()
    saved = read_file("loads.csv")
    expect saved == loads_in("North", "") or (saved == loads and not was_reported)
  })
}

test "whatever fails, marked loads or their undo are saved all together or not at all"
    with scenarios {
  is_undo = each(false, true)
  in_office(() => {
    clerk = start_clerk()
    both = loads_in("South", "South")
    if is_undo { press(clerk, "  sou\r", "Assigned 2 loads") }
    (keys, report, before, after) = if is_undo {
      ("{ctrl_u}\r", "Undid", both, loads)
    } else {
      ("  sou\r", "Assigned 2 loads", loads, both)
    }

    simulate(() => {
      clerk.type_text(keys)
      wait(30s)
    })

    was_reported = screen(clerk).contains(report)
    power_loss()
    saved = read_file("loads.csv")
    expect saved == after or (saved == before and not was_reported)
  })
}

test "marked loads or their undo race with another clerk's change as if one came first"
    with scenarios {
  is_undo = each(false, true)
  in_office(() => {
    first = start_clerk()
    if is_undo { press(first, "  sou\r", "Assigned 2 loads") }
    second = start_clerk()

    // This varies only the order, so that there's an exact answer.
    simulate(only: [], () => {
      first.type_text(if is_undo { "{ctrl_u}\r" } else { "  sou\r" })
      second.type_text("{if is_undo { right } else { "" }}{down}nor\r")
      wait(30s)
    })

    (before, after) = if is_undo { ("South", "") } else { ("", "South") }
    if screen(second).contains("Someone else has changed B2") {
      expect screen(first).contains("2 loads (25 t)")
      expect read_file("loads.csv") == loads_in(after, after)
    } else {
      expect screen(first).contains("changed or removed B2")
      expect read_file("loads.csv") == loads_in(before, "North")
    }
  })
}

// What the second clerk types while the first puts B1 in North, and the stopes that the two loads
// are left in if the first clerk's save comes first or second.
table Race   | keys: Str     | if_first: (Str, Str) | if_second: (Str, Str) {
  same_load  | "sou\r"       | ("North", "")        | ("South", "")
  same_room  | "{down}nor\r" | ("North", "")        | ("", "North")
  no_overlap | "{down}sou\r" | ("North", "South")   | ("North", "South")
}

test "two clerks at once act as if one came after the other" (race: Race) with scenarios {
  in_office(() => {
    first = start_clerk()
    second = start_clerk()

    // This varies only the order, so that there's an exact answer. The test above has the faults.
    simulate(only: [], () => {
      first.type_text("nor\r")
      second.type_text(race.keys)
      wait(30s)
    })

    reported = [first, second].map(clerk => screen(clerk).contains("Assigned B"))
    expect reported.count(is_done => is_done) == if race is :no_overlap { 2 } else { 1 }
    (one, two) = if reported[0] { race.if_first } else { race.if_second }
    expect read_file("loads.csv") == loads_in(one, two)
  })
}

// What a clerk types, when B1 is in North and B2 is unallocated. North has room for only one.
table Command    | keys: Str {
  move_first     | "{right}sou\r"
  unassign_first | "{right}{delete}\r"
  second_north   | "nor\r"
  second_south   | "sou\r"
}

// What the two screens say, and the stopes that the two loads are left in.
data Ending { first: Str, second: Str, stopes: (Str, Str) }

const overtaken = "Someone else has changed B1"
const moved = "Moved B1 (12 t) from North to South."
const unassigned = "Unassigned B1 (12 t) from North."
const no_room = "North has room for 9 t"

// Returns how it ends if the first command is saved first, and if it's saved second.
fn endings(first: Command, second: Command) -> List<Ending> {
  (report, home) = if first is :move_first { (moved, "South") } else { (unassigned, "") }
  match second {
    :move_first => [
      Ending { first: report, second: overtaken, stopes: (home, "") },
      Ending { first: overtaken, second: moved, stopes: ("South", "") },
    ]
    :unassign_first => [
      Ending { first: report, second: overtaken, stopes: (home, "") },
      Ending { first: overtaken, second: unassigned, stopes: ("", "") },
    ]
    :second_north => [
      Ending { first: report, second: "Assigned B2", stopes: (home, "North") },
      Ending { first: report, second: no_room, stopes: (home, "") },
    ]
    :second_south => [Ending { first: report, second: "Assigned B2", stopes: (home, "South") }]
  }
}

fn Ending.has_come(self, first: HostProcess, second: HostProcess) -> Bool {
  screen(first).contains(@first)
    and screen(second).contains(@second)
    and read_file("loads.csv") == loads_in(@stopes.0, @stopes.1)
}

// This is more file operations than a save takes.
const last_operation = 40

test "a move or an unassignment can be interrupted anywhere by another change" with scenarios {
  run_as_written()  // The tests above are rerun with damaged files.
  (one, other) = (each(Command.move_first, :unassign_first), each(Command.all))
  operation = each(1..=last_operation)
  in_office(() => {
    write_file("loads.csv", loads_in("North", ""))
    first = start_clerk()
    second = start_clerk()
    (_, interruption) = sim.pause_at_file_operation(
      operation,
      5s,
      () => {
        first.type_text(one.keys)
        wait(8s)
      },
      _ => {
        second.type_text(other.keys)
        wait(2s)
      },
    )

    if operation == last_operation { expect interruption is none }  // So none was left out.
    if interruption is none { second.type_text(other.keys) }
    wait(30s)
    expect endings(one, other).any(ending => ending.has_come(first, second))
  })
}

test "keys that are typed during a slow save can't undo a move that it reads" with scenarios {
  in_office(() => {
    write_file("loads.csv", loads_in("South", "North"))
    clerk = start_clerk()
    _ = sim.pause_at_file_operation(
      1,
      8s,
      () => {
        clerk.type_text("{right}{delete}\r")
        wait(30s)
      },
      _ => {
        write_file("loads.csv", loads_in("South", "South"))
        clerk.type_text("{delete}\r")
        wait(5s)
      },
    )

    expect screen(clerk).contains("Someone else has changed B2")
    expect read_file("loads.csv") == loads_in("", "South")
  })
}

data Request { load: model.Load, to: Name? }

fn random_request(mine: Mine, edit rng: random.Rng) -> Request {
  // Two loads are enough for three clerks to get in each other's way.
  load = mine.loads[rng.below(2)]
  if load.stope is not none and rng.chance(0.4) { return Request { load, to: none } }
  Request { load, to: mine.stopes[rng.below(mine.stopes.size)].name }
}

fn Request.keys(self, mine: Mine) -> Text {
  is_assigned = mine.is_assigned(@load)
  row = mine.listed(is_assigned).find(@load) else panic("every load is in a tab")
  "{if is_assigned { right } else { "" }}{down.repeat(row)}{@to?.short else delete}\r"
}

const orders = [[0, 1, 2], [0, 2, 1], [1, 0, 2], [1, 2, 0], [2, 0, 1], [2, 1, 0]]

test "three clerks' changes of any kind end as if they were made in turn" (seed: u64)
    with scenarios {
  set_time_limit(120s)
  var rng = random.new(seed)
  start = Mine.random(edit rng)
  requests = List.filled_by(3, _ => random_request(start, edit rng))
  in_office(() => {
    write_file("stopes.csv", start.stopes_file())
    write_file("loads.csv", start.loads_file())
    clerks = requests.map(_ => start_clerk())

    // This varies only the order, so that there's an exact answer.
    simulate(only: [], () => {
      for at, clerk in clerks { clerk.type_text(requests[at].keys(start)) }
      wait(30s)
    })

    screens = clerks.map(clerk => screen(clerk))
    saved = read_file("loads.csv")
    expect orders.any(order => {
      var mine = copy start
      for at in order {
        Request { load, to } = requests[at]
        outcome = mine.change(load, to, was_aside: start.is_aside(load))
        if not screens[at].contains(model.message(outcome, load, to)) { return false }
      }

      saved == mine.loads_file()
    })
  })
}
