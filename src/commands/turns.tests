// Commands that run at the same time, and the queue that they wait in.
import server/scenarios {
  CommandResult, check_concurrent, main_host, read_file_bytes, run_command, write_file,
}
import ../main { Sample, old_store, reads, succeed, with_car, with_copy_of }

test "two commands at once act as if one ran after the other" (first: Sample, second: Sample)
    with scenarios {
  with_car(() => check_concurrent(first.arguments, second.arguments, reads: reads))
}

test "two links at once can't each make half of a cycle" with scenarios {
  with_car(
    () => check_concurrent(Sample.link_down.arguments, Sample.link_up.arguments, reads: reads)
  )
}

test "an older store gets a queue from its first writer, and another folder never does"
    with scenarios {
  with_copy_of(old_store, () => {
    _ = succeed("db total lead --no-save")
    expect read_file_bytes("db/queue") is none
    _ = succeed("db compact")
    expect read_file_bytes("db/queue") is some([])

    write_file("other/notes", "")
    for command in ["init", "compact"] { expect run_command("other {command}").exit_code == 3 }
    expect read_file_bytes("other/queue") is none
  })
}

test "a command that can't use the queue warns, and still works" with scenarios {
  with_car(() => {
    main_host().edit_disk(disk => disk.denied = ["db/queue"])
    stderr = "rollup: commands may be served out of turn: \"db/queue\": access is denied\n"
    expect run_command("db declare seal lead=5") == CommandResult { stderr }
    expect run_command("db total lead --on 2027-01-07 --paths 0 {each("", "--no-save")}")
      == CommandResult { stdout: "lead on 2027-01-07\ncar: 122 mg, complete\n", stderr }
  })
}

test "whichever waiting command is killed, the others go on in order" with scenarios {
  with_car(() => {
    _ = succeed("db declare seal lead=0")
    query = "db total lead --on 2027-01-07 --paths 0 --no-save"
    commands = ["db declare seal lead=1", query, "db declare seal lead=2", "db compact", query]
    killed = each(0..commands.size)

    // The first command waits for the disk, and the others for their turns.
    scenarios.set_disk_fault(:stalled("db/manifest"))
    var running = List<scenarios.HostProcess>()
    for command in commands {
      running.push(scenarios.start_command(command))
      scenarios.wait(1s)
    }

    expect running.all(process => process.exit_code() is none)
    running[killed].signal(:kill)
    scenarios.set_disk_fault(:ok)

    var milligrams = 102
    for at, process in running {
      if at == killed { continue }
      expect process.wait_for_exit(1s) == 0
      match at {
        0 => milligrams = 106
        2 => milligrams = 110
        1 | 4 => expect process.stdout().ends_with("car: {milligrams} mg, complete\n")
        else => {}
      }
    }
  })
}
