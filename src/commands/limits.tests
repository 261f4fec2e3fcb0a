// Checking the totals against --limit.
import server/scenarios { CommandResult, run_command, write_file }
import ../main { failure, not_cleared, succeed, with_car, with_empty_disk }

fn with_fleet(scene: fn()) {
  with_empty_disk(() => {
    write_file(
      "links",
      """
        assembly,component,quantity,from,through
        car,door,4,2026-01-01,
        car,bolt,10,2026-01-01,
        door,bolt,6,2026-01-01,
        van,door,2,2026-01-01,
        bike,bolt,3,2026-01-01,
        bike,weight,1,2026-01-01,
        ship,ballast,2,2028-01-01,
        """,
    )
    write_file(
      "parts",
      """
        part,substance,milligrams,from,through
        bolt,lead,3,,2026-06-30
        bolt,lead,0,2026-07-01,
        weight,lead,5,,
        ballast,lead,9223372036854775807,,
        """,
    )
    _ = succeed("db init")
    _ = succeed("db load --links links --declarations parts")
    scene()
  })
}

test "a limit's verdict follows the report, and sets the exit code" with scenarios {
  with_fleet(() => {
    expect run_command("db total lead --on 2026-06-30 --paths 1 --limit 35") == not_cleared("""
      lead on 2026-06-30
      bike: 14 mg, complete
        9 mg: bike > 3 x bolt
      car: 102 mg, complete
        72 mg: car > 4 x door > 6 x bolt
      van: 36 mg, complete
        36 mg: van > 2 x door > 6 x bolt
      limit 35 mg: 1 of 3 cleared
        not cleared: car
        not cleared: van

      """)
    expect succeed("db total lead van door --on 2026-06-30 --paths 0 --limit 36") == """
      lead on 2026-06-30
      van: 36 mg, complete
      door: 18 mg, complete
      limit 36 mg: 2 of 2 cleared

      """
    options = "--on 2026-07-01 --limit 0 --plan down --explain"
    expect run_command("db total Lead weight van bike {options}") == not_cleared("""
      Lead on 2026-07-01
      weight: 5 mg, complete
        5 mg: weight
      van: 0 mg, complete
      bike: 5 mg, complete
        5 mg: bike > 1 x weight
      limit 0 mg: 1 of 3 cleared
        not cleared: weight
        not cleared: bike
      plan: worked down, evaluated 5 parts in 3 levels, and reused 0

      """)
    expect run_command("db total lead --on 2025-12-31 --limit 35") == not_cleared("""
      lead on 2025-12-31
      there are no vehicles on this date
      limit 35 mg: 0 of 0 cleared

      """)
  })
}

test "a limit is a whole number from 0 to the largest amount that can be declared" with scenarios {
  with_fleet(() => {
    query = "db total lead ship ballast --on 2028-01-01 --paths 0 --limit"
    expect run_command("{query} 9223372036854775807") == not_cleared("""
      lead on 2028-01-01
      ship: 18446744073709551614 mg, complete
      ballast: 9223372036854775807 mg, complete
      limit 9223372036854775807 mg: 1 of 2 cleared
        not cleared: ship

      """)
    for limit in ["+35", "035"] {
      expect run_command("{query} {limit}") == run_command("{query} 35")
    }

    for limit in ["1.5", "-1", "9223372036854775808", "35mg", "1e3", "''", "", "1 --limit 2"] {
      outcome = run_command("{query} {limit}")
      expect outcome.exit_code == 2 and outcome.stdout == "" and outcome.stderr.contains("--limit")
    }
  })
}

test "a vehicle isn't cleared while a part's amount is unknown, for any reason" with scenarios {
  with_car(() => {
    (change, reason) = each(
      ("declare pin lead=0", "undeclared"),
      ("declare seal lead=0 --through 2026-12-31", "no declaration on this date"),
      ("declare seal zinc=1 --partial", "not declared for this substance"),
      ("link seal bolt 1 --through 2026-12-31", "no parts list on this date"),
    )
    _ = succeed("db {change}")
    options = "--on 2027-01-07 --paths 0 --limit 1000 --plan {each("down", "up")}"

    // The second of these answers from saved levels.
    for _ in 0..2 {
      expect run_command("db total lead seal bolt car seal {options}") == not_cleared("""
        lead on 2027-01-07
        seal: at least 0 mg, INCOMPLETE
          {reason}: 1 x seal
        bolt: 3 mg, complete
        car: at least 102 mg, INCOMPLETE
          {reason}: 4 x seal
        seal: at least 0 mg, INCOMPLETE
          {reason}: 1 x seal
        limit 1000 mg: 1 of 4 cleared
          not cleared: seal
          not cleared: car
          not cleared: seal

        """)
    }
  })
}

test "a substance that's in no part is cleared, with the note about its spelling" with scenarios {
  with_fleet(() => {
    expect succeed("db total laed car --on 2026-06-30 --limit 0") == """
      laed on 2026-06-30
      note: no part is declared to contain laed, so check its spelling
      car: 0 mg, complete
      limit 0 mg: 1 of 1 cleared

      """
  })
}

test "a failure keeps its exit code under a limit, and prints no verdict" with scenarios {
  with_fleet(() => {
    limit = "--limit {each(0, 1000)}"
    expect run_command("db total lead car cat {limit}") == failure(1, "there's no part named cat")
    expect run_command("other total lead {limit}") == failure(3, "there's no store in other")
    write_file("db/manifest", "")
    expect run_command("db total lead {limit}") == failure(3, "db/manifest is damaged")
  })
}

test "a request for help can't pass for a cleared check" with scenarios {
  with_fleet(() => {
    (help, limit) = (each("-h", "--help"), each("--limit 0", "--limit=0"))
    for command in ["db total lead {help} {limit}", "db total lead {limit} {help}"] {
      expect run_command(command) == failure(2, "--limit can't be given with -h or --help")
    }

    expect succeed("db total {help}").contains("--limit MG")
    expect succeed("db total {help} -- {limit}") == succeed("db total {help}")
  })
}

type SmallLimit = Int where 0 <= it <= 120
type Asked = bike | bolt | car | door | van | weight
type AskedParts = List<Asked> where it.size <= 4

// This does by eye what the team used to, with the report that's printed without a limit.
test "a limit adds just the verdict that a reader of the report would reach" (
  asked: AskedParts,
  limit: SmallLimit,
  is_weight_known: Bool,
) with scenarios {
  with_fleet(() => {
    if not is_weight_known { _ = succeed("db withdraw weight") }
    names = asked.map(part => Text(part.name)).join(" ")
    query = "db total lead {names} --on 2026-06-30 --no-save --explain"
    (above, some(plan)) = succeed(query).cut_text("plan: ") else panic("there's a plan")
    headlines = above.lines()[1..].filter(line => not line.starts_with(" "))
    var listed = List<Text>()
    for line in headlines {
      (name, some(amount)) = line.cut_text(": ") else panic("a headline has a name")
      is_within = amount.strip_suffix(" mg, complete")?.to_int() is some(mg) and mg <= limit
      if not is_within { listed.push("  not cleared: {name}\n") }
    }

    count = "limit {limit} mg: {headlines.size - listed.size} of {headlines.size} cleared\n"
    expect run_command("{query} --limit {limit}") == CommandResult {
      exit_code: if listed.is_empty() { 0 } else { 4 },
      stdout: "{above}{count}{listed.join("")}plan: {plan}",
    }
  })
}
