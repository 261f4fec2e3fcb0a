// Which names can be stored, however they're given, and what's done with those of an older store.
import server/scenarios { CommandResult, run_command, write_file }
import ../main { failure, succeed, with_car, with_copy_of }
import ../names { char_at, invisible_ranges }

test "lead that's followed by a no-break space isn't stored as another substance" with scenarios {
  with_car(() => {
    write_file("pasted", "part,substance,milligrams\nseal,lead\u{a0},900\n")
    expect run_command("db load --declarations pasted").exit_code == 2
    expect succeed("db total lead").contains("car: at least 102 mg, INCOMPLETE")
  })
}

test "lead that's followed by a variation selector isn't stored as another substance"
    with scenarios {
  with_car(() => {
    expect run_command("db declare seal lead\u{fe0f}=5000")
      == failure(2, "a substance can't start or end with an invisible character: lead\u{fe0f}=5000")
    expect succeed("db total lead").contains("car: at least 102 mg, INCOMPLETE")
  })
}

// Stores a name in each way that there is to give one, and returns the exit codes.
fn store_each_way(name: Str) -> List<Int> {
  outcomes_of_storing(name).map(outcome => outcome.exit_code)
}

fn outcomes_of_storing(name: Str) -> List<CommandResult> {
  // An assembly can't also be declared, so it gets another name with the same ends.
  assembly = "{name}-{name}"
  header = "assembly,component,quantity,from,through"
  write_file("assembly", "{header}\n{assembly},pin,1,,\n")
  write_file("component", "{header}\nvan,{name},1,,\n")
  write_file("part", "part,substance,milligrams\n{name},lead,1\n")
  write_file("substance", "part,substance,milligrams\npin,{name},1\n")
  [
    "link '{assembly}' pin 2",
    "link van '{name}' 2",
    "declare '{name}' lead=2",
    "declare pin '{name}=2'",
    "load --links assembly",
    "load --links component",
    "load --declarations part",
    "load --declarations substance",
  ].map(command => run_command("db {command}"))
}

// Unicode's spaces, and then the characters without a width that come with pasted text.
const unseen = " \u{a0}\u{1680}\u{2000}\u{2001}\u{2002}\u{2003}\u{2004}\u{2005}\u{2006}\u{2007}"
  + "\u{2008}\u{2009}\u{200a}\u{202f}\u{205f}\u{3000}"
  + "\u{ad}\u{180e}\u{200b}\u{200c}\u{200d}\u{2060}\u{feff}"

test "no name is stored with a character at either end that a reader can't see" with scenarios {
  with_car(() => {
    for c in unseen.chars {
      for name in ["{c}tin", "tin{c}"] { expect store_each_way(name) == List.filled(8, 2) }
    }
  })
}

test "however such a name is given, the error says that it's invisible" with scenarios {
  with_car(() => {
    (first, last) = each(invisible_ranges)
    for name in ["{char_at(first)}tin", "tin{char_at(last)}"] {
      for outcome in outcomes_of_storing(name) {
        expect outcome.exit_code == 2 and outcome.stderr.contains("invisible")
      }
    }
  })
}

test "a mark of direction is called invisible in a new name, and a control character in any other"
    with scenarios {
  with_car(() => {
    malformed = "can't be empty, have a control character, or start or end with a space"
    for (command, message) in [
      ("link tin\u{200e} pin 1", "ASSEMBLY: can't start or end with an invisible character"),
      ("link ' tin' pin 1", "ASSEMBLY: {malformed}"),
      ("show tin\u{200e}", "PART: {malformed}"),
    ] {
      expect run_command("db {command}") == failure(2, "{message} (see --help)")
    }
  })
}

test "a name that only an older store can have may still be looked up or removed" with scenarios {
  with_car(() => {
    for command in ["show 'tin\u{a0}'", "total lead 'tin\u{a0}'"] {
      expect run_command("db {command}") == failure(1, "there's no part named tin\u{a0}")
    }

    for command in ["unlink car 'tin\u{a0}'", "withdraw 'tin\u{a0}'"] {
      expect run_command("db {command}") == failure(0, "nothing needed to change")
    }
  })
}

// This was written by a build that allowed more invisible endings. Its car has ten bolts with
// lead=3, and a weight whose name ends with U+3164. That has 5,000 mg of lead followed by U+FE0F.
const store_with_invisible_names = embed "../golden/invisible_names/"

test "stored names with invisible ends can be shown, totaled, withdrawn and unlinked"
    with scenarios {
  with_copy_of(store_with_invisible_names, () => {
    (weight, substance) = ("weight\u{3164}", "lead\u{fe0f}")
    expect succeed("db show {weight}")
      == "{weight}: declared\n  contains 5000 mg of {substance}\n  used by car x1 always\n"
    expect succeed("db total {substance} car {weight} --paths 0 --plan {each("down", "up")}")
      .ends_with("\ncar: 5000 mg, complete\n{weight}: 5000 mg, complete\n")

    _ = succeed("db withdraw {weight}")
    expect succeed("db total lead").ends_with("  undeclared: 1 x {weight}\n")
    _ = succeed("db unlink car {weight}")
    expect succeed("db total lead --paths 0").ends_with("\ncar: 30 mg, complete\n")
  })
}

test "a name can be in any script, and have spaces and joiners inside it" with scenarios {
  with_car(() => {
    for name in ["lead oxide", "M6\u{a0}bolt", "e\u{301}", "鉛", "葛\u{e0100}城", "پیچ\u{200c}ها"] {
      expect store_each_way(name) == List.filled(8, 0)
    }
  })
}
