// What the tests of the commands share. They run the real main on a simulated machine.
import sim
import server/scenarios { CommandResult, read_file_bytes, run_command, write_file }
import ./main

// Scenes.

pub fn with_tool(scene: fn()) {
  scenarios.run(
    main.main,
    autostart: false,
    files: [("a.txt", "1\n2\n3\n5\n"), ("b.txt", "8\n3\n2\n")],
    scene,
  )
}

// West is within its capacity of my list, north only of west, and south of none of them.
pub fn with_three_mirrors(scene: fn()) {
  with_tool(() => {
    write_file("mine.txt", "10\n1\n2\n3\n4\n2\n")
    make_summary("west", [2, 3, 4, 9, 20], 4)
    make_summary("north", [2, 3, 9, 20, 100], 2)
    make_summary("south", [1, 2, 3, 7, 9], 3)
    scene()
  })
}

// I dropped 7 and 8, which both mirrors hold. West also has 9, and lacks 1.
pub fn with_dropped_files(scene: fn()) {
  with_tool(() => {
    write_file("mine.txt", "1\n2\n3\n")
    write_file("dropped.txt", "8\n\n 7\r\n8\n")
    write_file("dropped/7.txt", "7\n")
    write_file("dropped/8.txt", "8\n")
    write_file("none.txt", "")
    make_summary("west", [2, 3, 7, 8, 9], 100)
    make_summary("north", [1, 2, 3, 7, 8], 100)
    scene()
  })
}

// Running commands.

pub fn expect_quiet(arguments: Str, input: Str = "") {
  expect run_command(arguments, input: input) == CommandResult {}
}

pub fn list_of(files: [Int]) -> Text { files.map(file => "{file}\n").join("") }

pub fn make_summary(name: Str, files: [Int], capacity: Int) {
  expect_quiet("summarize - -o {name} -c {capacity}", input: list_of(files))
}

pub fn summary_of_b() -> List<u8> {
  expect_quiet("summarize b.txt -o b")
  read_file_bytes("b") else panic("it was just saved")
}

// Runs the command once for each of its file operations, after `prepare`. It's paused before that
// operation while `interfere` runs. `check` gets both results, but the last run is left alone, so
// its second is none.
pub fn interfere_at_each_operation<T>(
  arguments: Str,
  prepare: fn(),
  interfere: concurrent fn() -> T,
  check: fn(CommandResult, T?),
) {
  for operation in 1..Int.max_value() {
    prepare()
    (outcome, interfered) =
      sim.pause_at_file_operation(operation, 2s, () => run_command(arguments), _ => interfere())
    check(outcome, interfered)
    if interfered is none { break }
  }
}

// What the commands should say. It's written out here, and never taken from their code.

pub fn refused(message: Str) -> CommandResult {
  CommandResult { exit_code: 2, stderr: "missing-files: {message}\n" }
}

pub fn bad_line(name: Str, line_number: Int) -> CommandResult {
  refused("{name}: line {line_number}: expected a file number from 0 to 9223372036854775807")
}

pub fn cut_short(name: Str, line_number: Int) -> CommandResult {
  refused("{name}: line {line_number}: the list may be cut short. It needs a final line ending")
}

pub const gave_way = "it changed while summarize was running, so nothing was saved. Try again"

fn longer_is_needed(at_least: Str, names: Str, capacity: Int) -> Text {
  "a longer summary is needed, since the lists differ by at least {at_least}. Make {names} again with --capacity {capacity} or more"
}

pub fn asks(at_least: Str, names: Str, capacity: Int) -> CommandResult {
  CommandResult {
    exit_code: 3,
    stderr: "missing-files: {longer_is_needed(at_least, names, capacity)}\n",
  }
}

pub fn left_out_as_short(name: Str, at_least: Int, capacity: Int) -> Text {
  "missing-files: {name}: {longer_is_needed("{at_least.with_noun("file")}", name, capacity)}\n"
}

pub fn left_out_as_inconsistent(name: Str) -> Text {
  "missing-files: {name}: the summary is inconsistent, as when a file was added twice, or removed without being there. Make it again from its mirror's list\n"
}

// Values to generate.

type SmallNumber = Int where 0 <= it <= 65_535
pub type ShortList = List<SmallNumber> where it.size <= 4

// With so few files, the mirrors often share one, and the same one comes and goes.
pub const few_files: List<Int> = [0, 1, 2, 10, 1_000_000, 1 << 32, 1 << 62, Int.max_value()]

pub type Slot = Int where 0 <= it < 8
pub type Changes = List<Slot> where it.size <= 3
