// Loading CSV files. csv_input.tests has more on which rows and headings are refused.
import server/scenarios { run_command, write_file }
import ../main { failure, succeed, with_car, with_empty_disk }

test "both files are loaded, or nothing is" with scenarios {
  with_car(() => {
    before = succeed("db total lead --on 2027-01-07")
    write_file("bad", "part,substance,milligrams\nclip,lead,-1\n")
    expect run_command("db load --links links --declarations bad")
      == failure(2, "bad, line 2: milligrams must be at least 0")
    write_file("bad", "part,substance,milligrams\nseal,lead,1\n")
    expect run_command("db load --links links --declarations bad")
      == failure(1, "seal has a parts list, so it can't be declared")
    expect succeed("db total lead --on 2027-01-07") == before

    _ = succeed("db load --links links --declarations declarations")
    expect succeed("db total lead --on 2027-01-07").contains("car: 80 mg, complete")
  })
}

test "dates under other headings are refused, and don't wipe a part's history" with scenarios {
  with_car(() => {
    before = succeed("db total lead --on 2027-01-07")
    (from, through) = each(("From", "Through"), (" from", " through"), ("valid from", "valid to"))
    write_file("dated", "part,substance,milligrams,{from},{through}\nbolt,lead,0,2028-01-01,\n")
    advice = "Remove it, or have columns named from and through"
    expect run_command("db load --links links --declarations dated {each("", "--partial")}")
      == failure(2, "dated, line 1: the column \"{from}\" might hold dates. {advice}")
    expect succeed("db total lead --on 2027-01-07") == before
  })
}

test "ditto marks are refused, and don't drop rows from either kind of file" with scenarios {
  with_car(() => {
    before = succeed("db total lead --on 2027-01-07")
    (name, columns, rows) = each(
      ("links", "assembly,component,quantity", ["car,nut,1", "car,pin,10", "car,weight,1"]),
      ("declarations", "part,substance,milligrams", ["nut,zinc,1", "pin,zinc,2", "pin,lead,5000"]),
    )
    header = "{columns},from,through,note"
    write_file(name, "{header}\n{rows[0]},,,plated\n{rows[1]},,,\"\n{rows[2]},,,\"\n")
    problem = "a lone quote, such as a ditto mark, would make the next lines part of its cell"
    expect run_command("db load --links links --declarations declarations")
      == failure(2, "{name}, line 3: {problem}")
    expect succeed("db total lead --on 2027-01-07") == before
  })
}

test "one substance's answers are loaded over dated declarations" with scenarios {
  with_empty_disk(() => {
    write_file(
      "links",
      """
        assembly,component,quantity,from,through
        car,bolt,10,,
        car,door,2,,
        door,bolt,4,,
        door,seal,1,,
        van,bolt,3,,
        van,clip,2,,
        van,seal,1,,
        van,wire,1,,
        """,
    )
    write_file(
      "whole",
      """
        part,substance,milligrams,from,through
        bolt,lead,3,,2026-06-30
        bolt,lead,0,2026-07-01,
        seal,lead,500,2026-01-01,2026-03-31
        bolt,zinc,40,,2026-06-30
        bolt,zinc,40,2026-07-01,
        seal,lead,500,2026-04-01,2026-12-31
        """,
    )
    header = "part,substance,milligrams,from,through\n"
    write_file(
      "zinc",
      header + "bolt,Zinc,45,2026-10-01,\nclip,zinc,7,,\nseal,zinc,2,2026-07-01,\n",
    )
    write_file("overlap", header + "wire,lead,1,,2026-06-30\nwire,zinc,5,2026-06-30,\n")
    for command in [
      "init",
      "load --links links --declarations whole",
      "load --declarations zinc --partial",
      "withdraw seal --from 2027-02-01",
    ] {
      expect succeed("db {command}") == ""
    }

    expect run_command("db load --declarations overlap") == failure(
      2,
      "overlap, line 3: an earlier row has wire on some of the same days, but with other dates",
    )
    for plan in [each("", "--plan up", "--plan down"), ""] {
      expect succeed("db total lead --on 2026-06-30 {plan}") == """
        lead on 2026-06-30
        car: 1054 mg, complete
          1000 mg: car > 2 x door > 1 x seal
          30 mg: car > 10 x bolt
          24 mg: car > 2 x door > 4 x bolt
        van: at least 509 mg, INCOMPLETE
          500 mg: van > 1 x seal
          9 mg: van > 3 x bolt
          not declared for this substance: 2 x clip
          undeclared: 1 x wire

        """
      expect succeed("db total zinc --on 2027-02-01 {plan}") == """
        zinc on 2027-02-01
        car: at least 810 mg, INCOMPLETE
          450 mg: car > 10 x bolt
          360 mg: car > 2 x door > 4 x bolt
          no declaration on this date: 2 x seal
        van: at least 149 mg, INCOMPLETE
          135 mg: van > 3 x bolt
          14 mg: van > 2 x clip
          no declaration on this date: 1 x seal
          undeclared: 1 x wire

        """
    }

    expect succeed("db show seal") == """
      seal: declared
        whole from 2026-01-01 through 2026-06-30:
          contains 500 mg of lead
        whole from 2026-07-01 through 2026-12-31:
          contains 500 mg of lead
          contains 2 mg of zinc
        partial from 2027-01-01 through 2027-01-31:
          contains 2 mg of zinc
        used by door x1 always
        used by van x1 always

      """

    // As partial answers, the same rows don't clash.
    _ = succeed("db load --declarations overlap --partial")
    expect succeed("db show wire") == """
      wire: declared
        partial through 2026-06-29:
          contains 1 mg of lead
        partial from 2026-06-30 through 2026-06-30:
          contains 1 mg of lead
          contains 5 mg of zinc
        partial from 2026-07-01:
          contains 5 mg of zinc
        used by van x1 always

      """
  })
}

test "--partial is refused without a file of declarations" with scenarios {
  with_car(() => {
    expect run_command("db load --links links --partial")
      == failure(2, "--partial needs --declarations (see --help)")
    expect run_command("db load --partial").exit_code == 2
    expect run_command("db show clip").exit_code == 1
  })
}
