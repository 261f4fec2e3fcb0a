// These tests run the real main on a simulated machine.
import server/scenarios {
  CommandResult, check_all_or_nothing, check_concurrent, main_host, move_clock, read_file_bytes,
  remove_file, run_command, write_file,
}

pub fn succeed(arguments: Str) -> Text {
  outcome = run_command(arguments)
  expect outcome.exit_code == 0 and outcome.stderr == ""
  outcome.stdout
}

pub fn failure(exit_code: Int, message: Str) -> CommandResult {
  CommandResult { exit_code, stderr: "rollup: {message}\n" }
}

pub fn not_cleared(stdout: Str) -> CommandResult { CommandResult { exit_code: 4, stdout } }

pub fn with_empty_disk(scene: fn()) { scenarios.run(main, autostart: false, scene) }

// This was written by a build that compared spellings exactly. Its bolt has lead=3, and its seal
// has Lead=500 and LEAD=20. It has saved levels for lead and for Lead on 2027-01-07.
pub const old_store = embed "golden/old_store/"

// The scene starts with these files in db, as an older build left them.
pub fn with_copy_of(files: [(Str, [u8])], scene: fn()) {
  with_empty_disk(() => {
    for (name, contents) in files { write_file("db/{name}", contents) }
    scene()
  })
}

pub fn with_car(scene: fn()) {
  with_empty_disk(() => {
    for command in [
      "init",
      "link car door 4",
      "link car bolt 10",
      "link door bolt 6",
      "link door seal 1",
      "declare bolt lead=3 zinc=40",
    ] {
      _ = succeed("db {command}")
    }

    write_file("links", "assembly,component,quantity,from,through\nseal,clip,2,,\ncar,bolt,0,,\n")
    write_file("declarations", "part,substance,milligrams\nclip,lead,1\n")
    scene()
  })
}

test "lead that's followed by a no-break space isn't stored as another substance" with scenarios {
  with_car(() => {
    write_file("pasted", "part,substance,milligrams\nseal,lead\u{a0},900\n")
    expect run_command("db load --declarations pasted").exit_code == 2
    expect succeed("db total lead").contains("car: at least 102 mg, INCOMPLETE")
  })
}

test "lead that's followed by a variation selector isn't stored as another substance"
    with scenarios {
  with_car(() => {
    expect run_command("db declare seal lead\u{fe0f}=5000")
      == failure(2, "a substance can't start or end with an invisible character: lead\u{fe0f}=5000")
    expect succeed("db total lead").contains("car: at least 102 mg, INCOMPLETE")
  })
}

// Stores a name in each way that there is to give one, and returns the exit codes.
fn store_each_way(name: Str) -> List<Int> {
  outcomes_of_storing(name).map(outcome => outcome.exit_code)
}

fn outcomes_of_storing(name: Str) -> List<CommandResult> {
  // An assembly can't also be declared, so it gets another name with the same ends.
  assembly = "{name}-{name}"
  header = "assembly,component,quantity,from,through"
  write_file("assembly", "{header}\n{assembly},pin,1,,\n")
  write_file("component", "{header}\nvan,{name},1,,\n")
  write_file("part", "part,substance,milligrams\n{name},lead,1\n")
  write_file("substance", "part,substance,milligrams\npin,{name},1\n")
  [
    "link '{assembly}' pin 2",
    "link van '{name}' 2",
    "declare '{name}' lead=2",
    "declare pin '{name}=2'",
    "load --links assembly",
    "load --links component",
    "load --declarations part",
    "load --declarations substance",
  ].map(command => run_command("db {command}"))
}

// Unicode's spaces, and then the characters without a width that come with pasted text.
const unseen = " \u{a0}\u{1680}\u{2000}\u{2001}\u{2002}\u{2003}\u{2004}\u{2005}\u{2006}\u{2007}"
  + "\u{2008}\u{2009}\u{200a}\u{202f}\u{205f}\u{3000}"
  + "\u{ad}\u{180e}\u{200b}\u{200c}\u{200d}\u{2060}\u{feff}"

test "no name is stored with a character at either end that a reader can't see" with scenarios {
  with_car(() => {
    for c in unseen.chars {
      for name in ["{c}tin", "tin{c}"] { expect store_each_way(name) == List.filled(8, 2) }
    }
  })
}

// The blank braille pattern, and then the ranges of Unicode's Default_Ignorable_Code_Point.
const invisible_ranges: List<(u32, u32)> = [
  (0x2800, 0x2800),
  (0xad, 0xad),
  (0x34f, 0x34f),
  (0x61c, 0x61c),
  (0x115f, 0x1160),
  (0x17b4, 0x17b5),
  (0x180b, 0x180f),
  (0x200b, 0x200f),
  (0x202a, 0x202e),
  (0x2060, 0x206f),
  (0x3164, 0x3164),
  (0xfe00, 0xfe0f),
  (0xfeff, 0xfeff),
  (0xffa0, 0xffa0),
  (0xfff0, 0xfff8),
  (0x1bca0, 0x1bca3),
  (0x1d173, 0x1d17a),
  (0xe0000, 0xe0fff),
]

fn char_at(code: u32) -> Char { Char.of(code) else panic("the code is a character's") }

test "no invisible character can start or end a new name" {
  for (first, last) in invisible_ranges {
    for code in first..=last {
      c = char_at(code)
      for name in ["{c}tin", "tin{c}", "{c}"] { expect NewName.of(name) is none }
      expect (NewName.of("t{c}in") is none) == c.is_unsafe_to_print()
    }
  }
}

test "however such a name is given, the error says that it's invisible" with scenarios {
  with_car(() => {
    (first, last) = each(invisible_ranges)
    for name in ["{char_at(first)}tin", "tin{char_at(last)}"] {
      for outcome in outcomes_of_storing(name) {
        expect outcome.exit_code == 2 and outcome.stderr.contains("invisible")
      }
    }
  })
}

test "a name that only an older store can have may still be looked up or removed" with scenarios {
  with_car(() => {
    for command in ["show 'tin\u{a0}'", "total lead 'tin\u{a0}'"] {
      expect run_command("db {command}") == failure(1, "there's no part named tin\u{a0}")
    }

    for command in ["unlink car 'tin\u{a0}'", "withdraw 'tin\u{a0}'"] {
      expect run_command("db {command}") == failure(0, "nothing needed to change")
    }
  })
}

// This was written by a build that allowed more invisible endings. Its car has ten bolts with
// lead=3, and a weight whose name ends with U+3164. That has 5,000 mg of lead followed by U+FE0F.
const store_with_invisible_names = embed "golden/invisible_names/"

test "stored names with invisible ends can be shown, totaled, withdrawn and unlinked"
    with scenarios {
  with_copy_of(store_with_invisible_names, () => {
    (weight, substance) = ("weight\u{3164}", "lead\u{fe0f}")
    expect succeed("db show {weight}")
      == "{weight}: declared\n  contains 5000 mg of {substance}\n  used by car x1 always\n"
    expect succeed("db total {substance} car {weight} --paths 0 --plan {each("down", "up")}")
      .ends_with("\ncar: 5000 mg, complete\n{weight}: 5000 mg, complete\n")

    _ = succeed("db withdraw {weight}")
    expect succeed("db total lead").ends_with("  undeclared: 1 x {weight}\n")
    _ = succeed("db unlink car {weight}")
    expect succeed("db total lead --paths 0").ends_with("\ncar: 30 mg, complete\n")
  })
}

test "a name can be in any script, and have spaces and joiners inside it" with scenarios {
  with_car(() => {
    for name in ["lead oxide", "M6\u{a0}bolt", "e\u{301}", "鉛", "葛\u{e0100}城", "پیچ\u{200c}ها"] {
      expect store_each_way(name) == List.filled(8, 0)
    }
  })
}

const cure =
  "That file holds only saved levels, and none of your data. Run compact to discard them."

// The car's five changes write runs 0 to 4, so its first total saves its levels here.
const levels_file = "db/run-5"

test "a damaged file gives an error or the right answer" (file: u8, position: u16, flip: u8)
    with scenarios {
  with_car(() => {
    query = "db total lead --on 2027-01-07"
    right = CommandResult { stdout: succeed(query) }
    names = store_files()
    name = names[Int(file) % names.size]

    var contents = read_file_bytes(name) else panic("the file is there")
    at = Int(position) % contents.size
    if flip == 0 { contents.truncate(at) } else { contents[at] ^= flip }
    write_file(name, contents)
    advice = if name == levels_file { ". {cure}" } else { "" }
    expect [right, failure(3, "{name} is damaged{advice}")].has(run_command(query))
  })
}

test "damaged saved levels are called that, and compact mends them" with scenarios {
  with_car(() => {
    query = "db total lead --on 2027-01-07"
    right = succeed(query)
    var contents = read_file_bytes(levels_file) else panic("the levels were saved")
    contents[10] ^= 1
    write_file(levels_file, contents)
    expect run_command(query) == failure(3, "{levels_file} is damaged. {cure}")
    _ = succeed("db compact")
    expect succeed(query) == right
  })
}

fn store_files() -> List<Text> {
  candidates = ["db/manifest"] + List.filled_by(10, number => "db/run-{number}")
  candidates.filter(name => read_file_bytes(name) is not none)
}

type Harm = flipped | emptied | removed | denied

test "whatever happens to a file, compact is named just when it's the cure" with scenarios {
  with_car(() => {
    query = "db total lead --on 2027-01-07 --plan {each("down", "up")}"
    stdout = succeed(query)
    name = each(store_files())
    var contents = read_file_bytes(name) else panic("the file is there")
    contents[contents.size - 1] ^= 1
    harm = each(Harm.all)
    match harm {
      :flipped => write_file(name, contents)
      :emptied => write_file(name, "")
      :removed => remove_file(name)
      :denied => main_host().edit_disk(disk => disk.denied = [name])
    }

    for flag in ["--no-save", ""] {
      outcome = run_command("{query} {flag}")
      expect outcome.exit_code == 3 and outcome.stdout == ""
      expect outcome.stderr.contains("compact") == (name == levels_file)
      expect outcome.stderr.ends_with(". {cure}\n") == (name == levels_file)
    }

    compacted = run_command("db compact")
    expect not compacted.stderr.contains("compact")

    // The fake won't remove a file that it denies, either.
    left = "rollup: an unused file is left until the next change: \"{name}\": access is denied\n"
    right = CommandResult { stdout, stderr: if harm is :denied { left } else { "" } }
    expect (compacted.exit_code == 0 and run_command(query) == right) == (name == levels_file)
  })
}

// Saves zinc's levels in several blocks, and returns their file. A total of lead looks in only the
// first block, and reads the rest as it merges them with its own levels.
fn save_long_levels() -> Text {
  var links = "assembly,component,quantity,from,through\n"
  for n in 0..12 { links.add("car,{"part{n}".pad_end(1000, '-')},1,,\n") }
  write_file("long", links)
  _ = succeed("db load --links long")
  _ = succeed("db total zinc")
  store_files().last() else panic("the levels were saved")
}

test "damage that's only met while saving more levels has the same cure" with scenarios {
  with_car(() => {
    name = save_long_levels()
    var contents = read_file_bytes(name) else panic("the file is there")
    contents[contents.size / 2] ^= 1
    write_file(name, contents)
    _ = succeed("db total lead --no-save")
    expect run_command("db total lead") == failure(3, "{name} is damaged. {cure}")
  })
}

test "whichever call fails, compact is named just when it was reading saved levels" with scenarios {
  with_car(() => {
    name = save_long_levels()
    whole = store_files().map(file => (file, read_file_bytes(file) else panic("it's there")))
    var exit_codes = Set<Int>()
    for failing in 0..200 {
      for (file, contents) in whole { write_file(file, contents) }
      main_host().edit_disk(disk => disk.failing_calls = [failing])
      outcome = run_command("db total lead")
      if main_host().edit_disk(disk => not disk.failing_calls.is_empty()) {
        // A failed lookup is an error, and a failed save is only a warning.
        expect exit_codes == Set.of([3, 0])
        return
      }

      is_reading = outcome.stderr.contains(name) and not outcome.stderr.contains("unused file")
      expect outcome.stderr.contains("compact") == is_reading
      if is_reading { exit_codes.add(outcome.exit_code) }
    }

    panic("a query makes under 200 calls")
  })
}

// Between them, these read every kind of row.
const reads: List<Text> = [
  "db show door",
  "db show bolt",
  "db show seal",
  "db total lead --on 2027-01-07 --no-save",
]

table Sample | arguments: Str {
  link_down  | "db link seal clip 2"
  link_up    | "db link clip door 1"
  unlink     | "db unlink door bolt --from 2027-01-01"
  declare    | "db declare seal lead=5"
  partial    | "db declare bolt lead=1 --partial --from 2027-01-01"
  load       | "db load --links links --declarations declarations"
  compact    | "db compact"
  show       | "db show seal"
  total      | "db total lead --on 2027-01-07"
}

test "whatever fails, a command is done whole or not at all" with scenarios {
  set_time_limit(120s)
  with_car(() => {
    _ = succeed("db total lead door --on 2027-01-07")  // A change has to discard these levels.
    check_all_or_nothing(each(Sample.all).arguments, reads: reads)
  })
}

test "a store whose making was cut short can be made again" with scenarios {
  with_empty_disk(() => {
    check_all_or_nothing("db init", reads: ["db total lead --on 2027-01-07 --no-save"])
  })
}

test "two commands at once act as if one ran after the other" (first: Sample, second: Sample)
    with scenarios {
  with_car(() => check_concurrent(first.arguments, second.arguments, reads: reads))
}

test "two links at once can't each make half of a cycle" with scenarios {
  with_car(
    () => check_concurrent(Sample.link_down.arguments, Sample.link_up.arguments, reads: reads)
  )
}

test "an older store gets a queue from its first writer, and another folder never does"
    with scenarios {
  with_copy_of(old_store, () => {
    _ = succeed("db total lead --no-save")
    expect read_file_bytes("db/queue") is none
    _ = succeed("db compact")
    expect read_file_bytes("db/queue") is some([])

    write_file("other/notes", "")
    for command in ["init", "compact"] { expect run_command("other {command}").exit_code == 3 }
    expect read_file_bytes("other/queue") is none
  })
}

test "a command that can't use the queue warns, and still works" with scenarios {
  with_car(() => {
    main_host().edit_disk(disk => disk.denied = ["db/queue"])
    stderr = "rollup: commands may be served out of turn: \"db/queue\": access is denied\n"
    expect run_command("db declare seal lead=5") == CommandResult { stderr }
    expect run_command("db total lead --on 2027-01-07 --paths 0 {each("", "--no-save")}")
      == CommandResult { stdout: "lead on 2027-01-07\ncar: 122 mg, complete\n", stderr }
  })
}

test "whichever waiting command is killed, the others go on in order" with scenarios {
  with_car(() => {
    _ = succeed("db declare seal lead=0")
    query = "db total lead --on 2027-01-07 --paths 0 --no-save"
    commands = ["db declare seal lead=1", query, "db declare seal lead=2", "db compact", query]
    killed = each(0..commands.size)

    // The first command waits for the disk, and the others for their turns.
    scenarios.set_disk_fault(:stalled("db/manifest"))
    var running = List<scenarios.HostProcess>()
    for command in commands {
      running.push(scenarios.start_command(command))
      scenarios.wait(1s)
    }

    expect running.all(process => process.exit_code() is none)
    running[killed].signal(:kill)
    scenarios.set_disk_fault(:ok)

    var milligrams = 102
    for at, process in running {
      if at == killed { continue }
      expect process.wait_for_exit(1s) == 0
      match at {
        0 => milligrams = 106
        2 => milligrams = 110
        1 | 4 => expect process.stdout().ends_with("car: {milligrams} mg, complete\n")
        else => {}
      }
    }
  })
}
