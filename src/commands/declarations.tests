// Declaring and withdrawing, wholly or partly, for some dates.
import server/scenarios { run_command }
import ../main { failure, old_store, succeed, with_car, with_copy_of }

test "a supplier's change leaves the earlier totals alone, and can be undone" with scenarios {
  with_car(() => {
    before = succeed("db show bolt")
    _ = succeed("db declare seal lead=0")
    _ = succeed("db declare bolt zinc=40 --from 2026-07-01")
    _ = succeed("db withdraw bolt --from 2026-09-01 --through 2026-09-01")
    expect succeed("db show bolt") == """
      bolt: declared
        whole through 2026-06-30:
          contains 3 mg of lead
          contains 40 mg of zinc
        whole from 2026-07-01 through 2026-08-31:
          contains 40 mg of zinc
        whole from 2026-09-02:
          contains 40 mg of zinc
        used by car x10 always
        used by door x6 always

      """

    // There's no note about the spelling, since the bolt once had lead.
    query = "db total lead --paths 0 --plan {each("down", "up")} --on"
    for (date, lines) in [
      ("2026-06-30", "car: 102 mg, complete"),
      ("2026-07-01", "car: 0 mg, complete"),
      ("2026-09-01", "car: at least 0 mg, INCOMPLETE\n  no declaration on this date: 34 x bolt"),
      ("2026-09-02", "car: 0 mg, complete"),
    ] {
      expect succeed("{query} {date}") == "lead on {date}\n{lines}\n"
    }

    _ = succeed("db declare bolt zinc=40 lead=3 --from 2026-07-01")
    expect succeed("db show bolt") == before
    expect run_command("db declare bolt lead=3 --partial --through 2026-01-01")
      == failure(0, "nothing needed to change")
  })
}

test "a partial declaration knows only what it names, even at 0 mg" with scenarios {
  with_car(() => {
    _ = succeed("db declare seal zinc=2 --partial")
    _ = succeed("db declare seal tin=0 --partial")
    expect succeed("db show seal") == """
      seal: declared
        partial always:
          contains 0 mg of tin
          contains 2 mg of zinc
        used by door x1 always

      """
    options = "car --on 2027-01-07 --paths 0 --plan {each("down", "up")}"
    for _ in 0..2 {
      expect succeed("db total Zinc {options}").ends_with("car: 1368 mg, complete\n")
      expect succeed("db total tin {options}").ends_with("spelling\ncar: 0 mg, complete\n")
      expect succeed("db total lead {options}").ends_with(
        "car: at least 102 mg, INCOMPLETE\n  not declared for this substance: 4 x seal\n"
      )
    }

    _ = succeed("db withdraw seal")
    expect succeed("db show seal") == "seal: undeclared\n  used by door x1 always\n"
  })
}

test "a declaration of either kind, on any date, rules out a parts list, and the reverse"
    with scenarios {
  with_car(() => {
    kind = each("", "--partial")
    _ = succeed("db declare seal lead=1 {kind} --through 2020-12-31")
    expect run_command("db link seal clip 1 --from 2030-01-01")
      == failure(1, "seal is a declared basic part, so it can't have components")
    _ = succeed("db withdraw seal --through 2025-01-01")
    _ = succeed("db link seal clip 1 --from 2030-01-01")
    expect run_command("db declare seal lead=1 {kind} --through 2020-12-31")
      == failure(1, "seal has a parts list, so it can't be declared")
  })
}

test "an older store's declarations are whole, and can be changed for some days" with scenarios {
  with_copy_of(old_store, () => {
    expect succeed("db show bolt").starts_with("bolt: declared\n  contains 3 mg of lead\n  used by")
    _ = succeed("db declare seal lead=1 --partial --from 2027-01-01")
    _ = succeed("db declare bolt zinc=5 --partial")
    expect succeed("db show seal") == """
      seal: declared
        whole through 2026-12-31:
          contains 20 mg of LEAD
          contains 500 mg of Lead
        whole from 2027-01-01:
          contains 1 mg of lead
        used by door x1 always

      """
    query = "db total lead --paths 0 --plan {each("down", "up")} --on"
    expect succeed("{query} 2026-12-31").ends_with("car: 1070 mg, complete\n")
    expect succeed("{query} 2027-01-01").ends_with("car: 32 mg, complete\n")
  })
}
