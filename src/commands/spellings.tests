// Which spellings are one substance, in a total, a declaration or an older store.
import server/scenarios { run_command, write_file }
import ../main { failure, old_store, succeed, with_car, with_copy_of, with_empty_disk }
import ../model { Spelling }

test "a mistyped substance doesn't pass unremarked for an absent one" with scenarios {
  with_car(() => {
    _ = succeed("db declare seal zinc=1")
    expect succeed("db total Laed --on 2027-01-07") == """
      Laed on 2027-01-07
      note: no part is declared to contain Laed, so check its spelling
      car: 0 mg, complete

      """
    for typed in ["lead", "Lead"] {
      expect succeed("db total {typed} seal --on 2027-01-07")
        == "{typed} on 2027-01-07\nseal: 0 mg, complete\n"
    }
  })
}

test "a total counts a supplier's Lead with another's lead" with scenarios {
  with_empty_disk(() => {
    for command in [
      "init",
      "link car bolt 10",
      "link car seal 2",
      "declare bolt lead=3",
      "declare seal Lead=500",
    ] {
      _ = succeed("db {command}")
    }

    expect succeed("db total lead --on 2027-01-07 --paths 0")
      == "lead on 2027-01-07\ncar: 1030 mg, complete\n"
  })
}

test "spellings are totaled together and shown as declared, but parts keep their case"
    with scenarios {
  with_empty_disk(() => {
    write_file(
      "links",
      """
        assembly,component,quantity,from,through
        car,bolt,10,,
        car,door,2,,
        door,seal,1,,
        door,bolt,4,,
        van,Bolt,3,,
        van,seal,1,,
        """,
    )
    write_file(
      "declarations",
      """
        part,substance,milligrams
        bolt,lead,3
        bolt,lead oxide,1
        seal,Lead,500
        seal,Lead \u{a0}Oxide,7
        seal,leadoxide,90
        """,
    )
    _ = succeed("db init")
    _ = succeed("db load --links links --declarations declarations")
    expect succeed("db total lead --on 2027-01-07") == """
      lead on 2027-01-07
      car: 1054 mg, complete
        1000 mg: car > 2 x door > 1 x seal
        30 mg: car > 10 x bolt
        24 mg: car > 2 x door > 4 x bolt
      van: at least 500 mg, INCOMPLETE
        500 mg: van > 1 x seal
        undeclared: 3 x Bolt

      """
    expect succeed("db total 'LEAD OXIDE' car --on 2027-01-07 --plan up") == """
      LEAD OXIDE on 2027-01-07
      car: 32 mg, complete
        14 mg: car > 2 x door > 1 x seal
        10 mg: car > 10 x bolt
        8 mg: car > 2 x door > 4 x bolt

      """
    expect succeed("db show seal") == """
      seal: declared
        contains 500 mg of Lead
        contains 7 mg of Lead \u{a0}Oxide
        contains 90 mg of leadoxide
        used by door x1 always
        used by van x1 always

      """
    expect succeed("db total Pb car --on 2027-01-07") == """
      Pb on 2027-01-07
      note: no part is declared to contain Pb, so check its spelling
      car: 0 mg, complete

      """
  })
}

test "two spellings for one part are refused, in a declare or a file, and nothing is stored"
    with scenarios {
  with_car(() => {
    before = succeed("db show seal")
    expect run_command("db declare seal lead=1 LEAD=2") == failure(2, "lead is given twice")

    rows = "seal,zinc oxide,1\nBolt,lead,2\nseal,Zinc  Oxide,1\n"
    write_file("twice", "part,substance,milligrams\n{rows}")
    expect run_command("db load --declarations twice")
      == failure(2, "twice, line 4: an earlier row has zinc oxide in seal")
    expect succeed("db show seal") == before and run_command("db show Bolt").exit_code == 1
  })
}

test "two names for one part are refused just when they're one substance" with scenarios {
  with_car(() => {
    first = each(Spelling.all)
    for at, second in Spelling.all {
      (a, b, amount) = (first.written, second.written, at % 2)
      write_file("one", "part,substance,milligrams\npin,{a},{amount}\nclip,{a},1\npin,{b},1\n")
      write_file("two", "part,substance,milligrams\npin,{a},1\nPin,{b},1\n")
      code = if first.substance == second.substance { 2 } else { 0 }
      expect run_command("db declare seal '{a}={amount}' iron=1 '{b}=1'").exit_code == code
      expect run_command("db load --declarations one").exit_code == code
      expect run_command("db load --declarations two").exit_code == 0
    }
  })
}

test "declaring a part again stores a new spelling, and show keeps its order" with scenarios {
  with_car(() => {
    _ = succeed("db declare bolt lead=3 Zinc=40")
    expect succeed("db show bolt")
      .starts_with("bolt: declared\n  contains 40 mg of Zinc\n  contains 3 mg of lead\n  used by")
    expect succeed("db total zinc --paths 0").contains("car: at least 1360 mg")
  })
}

test "an older store's spellings add up, and its saved levels for one of them aren't used"
    with scenarios {
  with_copy_of(old_store, () => {
    (typed, plan) = (each("lead", "Lead", "lEAD"), each("down", "up"))
    for flag in ["--no-save", "", ""] {
      expect succeed("db total {typed} --on 2027-01-07 --plan {plan} {flag}") == """
        {typed} on 2027-01-07
        car: 1070 mg, complete
          1040 mg: car > 2 x door > 1 x seal
          30 mg: car > 10 x bolt

        """
    }
  })
}
