// Reads several runs as one, in order of key, holding one block of each at a time.
import ./runs { Row, Run }

// A position in one run. `rows` is the rest of the current block, reversed.
type Cursor { rows: List<Row>, next_block: Size, end_block: Size }

fn Cursor.refill(edit self, run: Run, prefix: Str, from: Str) {
  while @rows.is_empty() and @next_block < @end_block {
    @rows = run.read_block(@next_block)
    @rows.retain(row => row.key.strip_prefix(prefix) is some(rest) and rest >= from)
    @rows.reverse()
    @next_block += 1
  }
}

// Visits the newest row for each key that has the prefix and isn't before `prefix + from`, even if
// it's a removal. `sources` go from oldest to newest, and the sorted rows in `newest` are newer
// than them all.
pub fn each_row<E>(
  sources: [Run],
  take newest: List<Row>,
  prefix: Str,
  from: Str,
  visit: fn(take Row) fails E,
) {
  // A block that can't be read is never skipped.
  claim if succeeds { runs.read_checked never failed }

  var cursors = sources.map(run => {
    (next_block, end_block) = run.blocks_under(prefix, from)
    Cursor { rows: [], next_block, end_block }
  })

  newest.reverse()
  cursors.push(Cursor { rows: newest, next_block: 0, end_block: 0 })
  loop {
    for at, run in sources { cursors[at].refill(run, prefix, from) }
    row = pop_least(edit cursors) else return
    visit(row)
  }
}

// Takes the least key from each cursor that has it, and returns the newest of those rows.
fn pop_least(edit cursors: [Cursor]) -> Row? {
  var least: Size? = none
  for at, cursor in cursors {
    head = cursor.rows.last() else continue
    if least is some(best) and cursors[best].rows.last() is some(other) and other.key < head.key {
      continue
    }

    least = at
  }

  row = try cursors[try least].rows.pop()
  for edit cursor in cursors {
    if cursor.rows.last() is some(hidden) and hidden.key == row.key { _ = cursor.rows.pop() }
  }

  row
}
