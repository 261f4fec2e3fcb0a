// What the tests in commands/ share. They run the real main on a simulated machine.
import server/scenarios { CommandResult, run_command, write_file }

pub fn succeed(arguments: Str) -> Text {
  outcome = run_command(arguments)
  expect outcome.exit_code == 0 and outcome.stderr == ""
  outcome.stdout
}

pub fn failure(exit_code: Int, message: Str) -> CommandResult {
  CommandResult { exit_code, stderr: "rollup: {message}\n" }
}

pub fn not_cleared(stdout: Str) -> CommandResult { CommandResult { exit_code: 4, stdout } }

pub fn with_empty_disk(scene: fn()) { scenarios.run(main, autostart: false, scene) }

// This was written by a build that compared spellings exactly. Its bolt has lead=3, and its seal
// has Lead=500 and LEAD=20. It has saved levels for lead and for Lead on 2027-01-07.
pub const old_store = embed "golden/old_store/"

// The scene starts with these files in db, as an older build left them.
pub fn with_copy_of(files: [(Str, [u8])], scene: fn()) {
  with_empty_disk(() => {
    for (name, contents) in files { write_file("db/{name}", contents) }
    scene()
  })
}

pub fn with_car(scene: fn()) {
  with_empty_disk(() => {
    for command in [
      "init",
      "link car door 4",
      "link car bolt 10",
      "link door bolt 6",
      "link door seal 1",
      "declare bolt lead=3 zinc=40",
    ] {
      _ = succeed("db {command}")
    }

    write_file("links", "assembly,component,quantity,from,through\nseal,clip,2,,\ncar,bolt,0,,\n")
    write_file("declarations", "part,substance,milligrams\nclip,lead,1\n")
    scene()
  })
}

// Between them, these read every kind of row.
pub const reads: List<Text> = [
  "db show door",
  "db show bolt",
  "db show seal",
  "db total lead --on 2027-01-07 --no-save",
]

pub table Sample | arguments: Str {
  link_down      | "db link seal clip 2"
  link_up        | "db link clip door 1"
  unlink         | "db unlink door bolt --from 2027-01-01"
  declare        | "db declare seal lead=5"
  partial        | "db declare bolt lead=1 --partial --from 2027-01-01"
  load           | "db load --links links --declarations declarations"
  compact        | "db compact"
  show           | "db show seal"
  total          | "db total lead --on 2027-01-07"
}
