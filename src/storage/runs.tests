import system { FakeDisk }

with Fs, Disk, FileInfo, FileControl = FakeDisk.new()

// These fill many blocks. Every tenth is a removal.
fn sample_rows(count: Size) -> List<Row> {
  List.filled_by(count, n => {
    value: List<u8>? = if n % 10 == 0 { none } else { List.filled(100, u8(n % 256)) }
    Row { key: n.zero_pad(4), value }
  })
}

fn folder() -> io.Folder { io.Folder.open_or_create("db") }

fn write_rows(rows: [Row]) -> Extent {
  write(folder(), "run", add => for row in rows { add(row) })
}

test "every row is found, and no other key is" {
  rows = sample_rows(each(0, 1, 500))
  var run = open(folder(), "run", write_rows(rows))
  for row in rows {
    expect run.get(row.key) == row and run.get("{row.key}x") is none
  }

  expect run.get("") is none and run.get("z") is none
}

test "the blocks under a prefix hold all of its keys" {
  run = open(folder(), "run", write_rows(sample_rows(2000)))
  (start, end) = run.blocks_under("1")
  var found = 0
  for at in start..end {
    found += run.read_block(at).count(row => row.key.starts_with("1"))
  }

  expect found == 1000 and end - start < run.blocks.size
  expect 900 <= run.estimate_rows("1") <= 1000 and run.estimate_rows("2") == 0
  expect 100 <= run.estimate_rows("1", from: "800") <= 200
}

fn read_first_block(extent: Extent) -> List<Row> { open(folder(), "run", extent).read_block(0) }

test "a change to any byte, or a cut there, is noticed" {
  extent = write_rows(sample_rows(3))
  whole = io.read("db/run")
  for at in 0..whole.size {
    var flipped = copy whole
    flipped[at] ^= 1
    for contents in [flipped, copy whole[..at]] {
      Fs.files["db/run"] = contents
      expect read_first_block(extent) fails Damaged { file: "db/run" }
    }
  }
}
