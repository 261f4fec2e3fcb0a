// Mistakes on the command line, and the message and exit code of each.
import server/scenarios { run_command, write_file }
import ../main { failure, succeed, with_car }

test "each mistake has its message and exit code" with scenarios {
  with_car(() => {
    expect run_command("db total lead cat") == failure(1, "there's no part named cat")
    expect run_command("db show cat") == failure(1, "there's no part named cat")
    expect run_command("db declare door lead=1")
      == failure(1, "door has a parts list, so it can't be declared")
    expect run_command("db link bolt head 1")
      == failure(1, "bolt is a declared basic part, so it can't have components")
    expect run_command("db declare seal lead=1 lead=2") == failure(2, "lead is given twice")
    for content in ["lead", "lead=", "lead=-1", "lead=0.5", "=1", "lead=9223372036854775808"] {
      expect run_command("db declare seal {content}")
        == failure(2, "expected SUBSTANCE=MG, in whole milligrams: {content}")
    }

    for command in ["link a b 1", "declare seal lead=1", "withdraw bolt"] {
      expect run_command("db {command} --from 2027-01-02 --through 2027-01-01")
        == failure(2, "--through is before --from")
    }

    for command in [
      "declare seal", "link a b 0", "link a ' b' 1", "link a 'b\tc' 1", "link '' b 1",
      "link a 'b ' 1", "link a 'b\nc' 1",
    ] {
      expect run_command("db {command}").exit_code == 2
    }

    expect run_command("other link a b 1") == failure(3, "there's no store in other")
    expect run_command("db withdraw blot") == failure(0, "nothing needed to change")
  })
}

test "a second file or date is refused, and doesn't silently replace the first" with scenarios {
  with_car(() => {
    before = succeed("db total lead --on 2027-01-07")
    write_file("more", "part,substance,milligrams\nbolt,lead,900\n")
    (command, option) = each(
      ("load --declarations more --declarations declarations", "--declarations"),
      ("load --links more --links links", "--links"),
      ("unlink car bolt --from 2027-01-01 --from 2028-01-01", "--from"),
      ("total lead --on 2027-01-07 --on 2028-01-07", "--on"),
    )
    expect run_command("db {command}") == failure(2, "{option} was given twice (see --help)")
    expect succeed("db total lead --on 2027-01-07") == before
  })
}
