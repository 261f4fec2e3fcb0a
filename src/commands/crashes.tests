// A command that meets a kill, a power cut or a failing disk.
import server/scenarios { check_all_or_nothing }
import ../main { Sample, reads, succeed, with_car, with_empty_disk }

test "whatever fails, a command is done whole or not at all" with scenarios {
  set_time_limit(120s)
  with_car(() => {
    _ = succeed("db total lead door --on 2027-01-07")  // A change has to discard these levels.
    check_all_or_nothing(each(Sample.all).arguments, reads: reads)
  })
}

test "a store whose making was cut short can be made again" with scenarios {
  with_empty_disk(() => {
    check_all_or_nothing("db init", reads: ["db total lead --on 2027-01-07 --no-save"])
  })
}
