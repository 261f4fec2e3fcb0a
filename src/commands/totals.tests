// What a total reports, for which date, and how it was worked out.
import server/scenarios { move_clock, run_command }
import ../main { failure, succeed, with_car, with_empty_disk }

test "a total is a lower bound until every part is declared" with scenarios {
  with_car(() => {
    expect succeed("db total lead car --on 2027-01-07") == """
      lead on 2027-01-07
      car: at least 102 mg, INCOMPLETE
        72 mg: car > 4 x door > 6 x bolt
        30 mg: car > 10 x bolt
        undeclared: 4 x seal

      """
    _ = succeed("db declare seal lead=5")
    expect succeed("db total lead --on 2027-01-07 --paths 1") == """
      lead on 2027-01-07
      car: 122 mg, complete
        72 mg: car > 4 x door > 6 x bolt

      """
  })
}

test "each named vehicle is totaled, with all that's missing and why" with scenarios {
  with_car(() => {
    _ = succeed("db withdraw bolt")
    _ = succeed("db link seal clip 2 --through 2026-12-31")
    _ = succeed("db declare clip lead=1")
    expect succeed("db total lead door car --on 2027-01-07") == """
      lead on 2027-01-07
      door: at least 0 mg, INCOMPLETE
        undeclared: 6 x bolt
        no parts list on this date: 1 x seal
      car: at least 0 mg, INCOMPLETE
        undeclared: 34 x bolt
        no parts list on this date: 4 x seal

      """
    expect run_command("db total lead car cat") == failure(1, "there's no part named cat")
  })
}

test "five paths are listed by default, and a date with no vehicles says so" with scenarios {
  with_empty_disk(() => {
    _ = succeed("db init")
    for n in 1..=6 {
      _ = succeed("db link car part{n} {n} --from 2027-01-01")
      _ = succeed("db declare part{n} C=O=10")  // A substance's name can have an equals sign.
    }

    expect succeed("db total C=O --on 2027-01-01") == """
      C=O on 2027-01-01
      car: 210 mg, complete
        60 mg: car > 6 x part6
        50 mg: car > 5 x part5
        40 mg: car > 4 x part4
        30 mg: car > 3 x part3
        20 mg: car > 2 x part2

      """
    expect succeed("db total C=O --on 2026-12-31")
      == "C=O on 2026-12-31\nthere are no vehicles on this date\n"
  })
}

test "--plan chooses the direction" with scenarios {
  with_car(() => {
    (direction, part) = (each("down", "up"), each("car", "seal"))
    expect succeed("db total lead {part} --plan {direction} --explain")
      .contains("plan: worked {direction},")
  })
}

// The simulated clock starts on 2027-03-01, just after 09:00 UTC.
test "without --on, a total is for today, and follows the clock past midnight" with scenarios {
  with_car(() => {
    _ = succeed("db declare seal lead=0")
    _ = succeed("db link car door 2 --from 2027-03-02")
    move_clock(14h + 50m)
    expect succeed("db total lead --paths 0") == "lead on 2027-03-01\ncar: 102 mg, complete\n"
    move_clock(10m)
    expect succeed("db total lead --paths 0") == "lead on 2027-03-02\ncar: 66 mg, complete\n"
  })
}

test "finished levels are saved for the next query, unless --no-save is given" with scenarios {
  with_car(() => {
    query = "db total lead car --on 2027-01-07 --plan down --explain"
    for flag in ["--no-save", ""] {
      expect succeed("{query} {flag}").ends_with("evaluated 4 parts in 3 levels, and reused 0\n")
    }

    expect succeed(query).ends_with("evaluated 0 parts in 1 level, and reused 1\n")
    _ = succeed("db compact")
    expect succeed(query).ends_with("evaluated 4 parts in 3 levels, and reused 0\n")
  })
}
