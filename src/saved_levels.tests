import system { FakeDisk }
import ./samples { store_with }
import ./substances { Substance }

with Fs, Disk, FileInfo, FileControl = FakeDisk.new()

test "a summary is saved whole, and only for its own substance, day and part" {
  // Run together, each of these spells the same.
  places: List<(Scope, Text)> = [
    (Scope { substance: Substance("pcb"), day: 111 }, "1"),
    (Scope { substance: Substance("pcb1"), day: 11 }, "1"),
    (Scope { substance: Substance("pcb"), day: 11 }, "11"),
  ]
  huge = Nat.from_u64(3).pow(200)
  summaries = List.filled_by(places.size, n => {
    Summary { milligrams: huge.shl(n + 2), unknown_pieces: huge.shl(n + 1), heaviest_path: huge }
  })

  var db = store_with([]), batch = Batch()
  for at, (scope, part) in places { add(edit batch, scope, part, summaries[at]) }
  db.add_derived(batch)
  for at, (scope, part) in places { expect get(edit db, scope, part) == summaries[at] }
  expect get(edit db, Scope { substance: Substance("pcb"), day: 1 }, "111") is none
}
