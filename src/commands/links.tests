// Setting a link for some dates, and refusing a cycle.
import server/scenarios { run_command }
import ../main { failure, succeed, with_car }

test "a link's quantity changes for just the dates that are given" with scenarios {
  with_car(() => {
    _ = succeed("db link door bolt 8 --from 2027-01-01")
    _ = succeed("db unlink door bolt --from 2027-03-01 --through 2027-03-31")
    expect succeed("db show bolt") == """
      bolt: declared
        contains 3 mg of lead
        contains 40 mg of zinc
        used by car x10 always
        used by door x6 through 2026-12-31
        used by door x8 from 2027-01-01 through 2027-02-28
        used by door x8 from 2027-04-01

      """
  })
}

test "a cycle is refused, unless its links never share a day" with scenarios {
  with_car(() => {
    expect run_command("db link seal car 1 --from 2030-05-01")
      == failure(1, "seal would contain itself on 2030-05-01: seal > car > door > seal")
    expect run_command("db link car car 1") == failure(1, "car would contain itself: car > car")
    _ = succeed("db unlink door seal --from 2030-05-01")
    _ = succeed("db link seal car 1 --from 2030-05-01")
  })
}
