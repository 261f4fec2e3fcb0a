// Files of the store that are damaged, missing or unreadable, and when compact is the cure.
import server/scenarios {
  CommandResult, main_host, read_file_bytes, remove_file, run_command, write_file,
}
import ../main { failure, succeed, with_car }

const cure =
  "That file holds only saved levels, and none of your data. Run compact to discard them."

// The car's five changes write runs 0 to 4, so its first total saves its levels here.
const levels_file = "db/run-5"

test "a damaged file gives an error or the right answer" (file: u8, position: u16, flip: u8)
    with scenarios {
  with_car(() => {
    query = "db total lead --on 2027-01-07"
    right = CommandResult { stdout: succeed(query) }
    names = store_files()
    name = names[Int(file) % names.size]

    var contents = read_file_bytes(name) else panic("the file is there")
    at = Int(position) % contents.size
    if flip == 0 { contents.truncate(at) } else { contents[at] ^= flip }
    write_file(name, contents)
    advice = if name == levels_file { ". {cure}" } else { "" }
    expect [right, failure(3, "{name} is damaged{advice}")].has(run_command(query))
  })
}

test "damaged saved levels are called that, and compact mends them" with scenarios {
  with_car(() => {
    query = "db total lead --on 2027-01-07"
    right = succeed(query)
    var contents = read_file_bytes(levels_file) else panic("the levels were saved")
    contents[10] ^= 1
    write_file(levels_file, contents)
    expect run_command(query) == failure(3, "{levels_file} is damaged. {cure}")
    _ = succeed("db compact")
    expect succeed(query) == right
  })
}

fn store_files() -> List<Text> {
  candidates = ["db/manifest"] + List.filled_by(10, number => "db/run-{number}")
  candidates.filter(name => read_file_bytes(name) is not none)
}

type Harm = flipped | emptied | removed | denied

test "whatever happens to a file, compact is named just when it's the cure" with scenarios {
  with_car(() => {
    query = "db total lead --on 2027-01-07 --plan {each("down", "up")}"
    stdout = succeed(query)
    name = each(store_files())
    var contents = read_file_bytes(name) else panic("the file is there")
    contents[contents.size - 1] ^= 1
    harm = each(Harm.all)
    match harm {
      :flipped => write_file(name, contents)
      :emptied => write_file(name, "")
      :removed => remove_file(name)
      :denied => main_host().edit_disk(disk => disk.denied = [name])
    }

    for flag in ["--no-save", ""] {
      outcome = run_command("{query} {flag}")
      expect outcome.exit_code == 3 and outcome.stdout == ""
      expect outcome.stderr.contains("compact") == (name == levels_file)
      expect outcome.stderr.ends_with(". {cure}\n") == (name == levels_file)
    }

    compacted = run_command("db compact")
    expect not compacted.stderr.contains("compact")

    // The fake won't remove a file that it denies, either.
    left = "rollup: an unused file is left until the next change: \"{name}\": access is denied\n"
    right = CommandResult { stdout, stderr: if harm is :denied { left } else { "" } }
    expect (compacted.exit_code == 0 and run_command(query) == right) == (name == levels_file)
  })
}

// Saves zinc's levels in several blocks, and returns their file. A total of lead looks in only the
// first block, and reads the rest as it merges them with its own levels.
fn save_long_levels() -> Text {
  var links = "assembly,component,quantity,from,through\n"
  for n in 0..12 { links.add("car,{"part{n}".pad_end(1000, '-')},1,,\n") }
  write_file("long", links)
  _ = succeed("db load --links long")
  _ = succeed("db total zinc")
  store_files().last() else panic("the levels were saved")
}

test "damage that's only met while saving more levels has the same cure" with scenarios {
  with_car(() => {
    name = save_long_levels()
    var contents = read_file_bytes(name) else panic("the file is there")
    contents[contents.size / 2] ^= 1
    write_file(name, contents)
    _ = succeed("db total lead --no-save")
    expect run_command("db total lead") == failure(3, "{name} is damaged. {cure}")
  })
}

test "whichever call fails, compact is named just when it was reading saved levels" with scenarios {
  with_car(() => {
    name = save_long_levels()
    whole = store_files().map(file => (file, read_file_bytes(file) else panic("it's there")))
    var exit_codes = Set<Int>()
    for failing in 0..200 {
      for (file, contents) in whole { write_file(file, contents) }
      main_host().edit_disk(disk => disk.failing_calls = [failing])
      outcome = run_command("db total lead")
      if main_host().edit_disk(disk => not disk.failing_calls.is_empty()) {
        // A failed lookup is an error, and a failed save is only a warning.
        expect exit_codes == Set.of([3, 0])
        return
      }

      is_reading = outcome.stderr.contains(name) and not outcome.stderr.contains("unused file")
      expect outcome.stderr.contains("compact") == is_reading
      if is_reading { exit_codes.add(outcome.exit_code) }
    }

    panic("a query makes under 200 calls")
  })
}
