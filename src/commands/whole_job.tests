// One store taken through the whole job: loading, changing, totaling and checking a limit.
import server/scenarios { CommandResult, run_command, write_file }
import ../main { failure, not_cleared, succeed, with_empty_disk }

test "a loaded fleet is changed, and checked with a part unknown for each reason" with scenarios {
  with_empty_disk(() => {
    write_file(
      "links.csv",
      """
        assembly,component,quantity,from,through
        car,door,2,,
        car,bolt,10,,
        car,seat,4,,
        door,bolt,7,2027-01-01,
        door,bolt,3,,2026-12-31
        door,wire,2,,
        door,clip,6,,
        door,seal,1,,
        seat,foam,1,,2026-12-31
        van,bolt,8,,
        """,
    )
    header = "part,substance,milligrams,from,through\n"
    write_file(
      "parts.csv",
      header + "bolt,lead,3,,\nbolt,zinc,40,,\nseal,lead,500,,2026-12-31\nfoam,lead,0,,\n",
    )
    for command in [
      "init",
      "load --links links.csv --declarations parts.csv",
      "declare clip zinc=7 --partial --from 2027-01-01 --through 2027-12-31",
    ] {
      expect succeed("db {command}") == ""
    }

    expect run_command("db link wire car 1 --from 2028-01-01")
      == failure(1, "wire would contain itself on 2028-01-01: wire > car > door > wire")
    write_file(
      "twice.csv",
      header + "wire,lead,1,,\nclip,zinc,8,2027-01-01,\nclip,ZINC,9,2027-01-01,\n",
    )
    expect run_command("db load --declarations twice.csv --partial")
      == failure(2, "twice.csv, line 4: an earlier row has zinc in clip")

    expect run_command("db total lead --on 2027-01-07 --limit 100") == not_cleared("""
      lead on 2027-01-07
      car: at least 72 mg, INCOMPLETE
        42 mg: car > 2 x door > 7 x bolt
        30 mg: car > 10 x bolt
        not declared for this substance: 12 x clip
        no declaration on this date: 2 x seal
        no parts list on this date: 4 x seat
        undeclared: 4 x wire
      van: 24 mg, complete
        24 mg: van > 8 x bolt
      limit 100 mg: 1 of 2 cleared
        not cleared: car

      """)
    expect succeed("db total LEAD door --on 2027-01-07 --plan down --explain") == """
      LEAD on 2027-01-07
      door: at least 21 mg, INCOMPLETE
        21 mg: door > 7 x bolt
        not declared for this substance: 6 x clip
        no declaration on this date: 1 x seal
        undeclared: 2 x wire
      plan: worked down, evaluated 0 parts in 1 level, and reused 1

      """
    expect succeed("db show door") == """
      door: assembly
        uses bolt x3 through 2026-12-31
        uses bolt x7 from 2027-01-01
        uses clip x6 always
        uses seal x1 always
        uses wire x2 always
        used by car x2 always

      """
  })
}
