import file_details
import sim
import system { FakeDisk }
import tasks

with Fs, Disk, FileInfo, FileControl = FakeDisk.new()

type Digit = Int where 0 <= it < 4

// A value can be over a block long, so that runs have several blocks and very different sizes.
table ValueSize | bytes: Size {
  empty         | 0
  short         | 9
  long          | 5000
}

type Step = commit(List<(Digit, Digit, ValueSize?)>) | compact | reopen

fn scanned(store: Store, prefix: Str, from: Str = "") -> List<(Text, List<u8>)> {
  var found = List<(Text, List<u8>)>()
  store.scan(prefix, (key, value) => found.push((key, value)), from)
  found
}

// Takes the steps in the store and in the model, up to the next :reopen.
fn take_steps(steps: [Step], edit model: Map<Text, List<u8>>, edit version: u8) {
  var store = open("db", :writing)
  for step in steps {
    if step is :compact { store.compact() }
    :commit(changes) = step else continue
    var batch = Batch()
    for (group, item, size) in changes {
      version +%= 1
      key = "{group}/{item}"
      value = size.map(chosen => List.filled(chosen.bytes, version))
      batch[key] = value
      if value is some(stored) { model[key] = stored } else { _ = model.swap_remove(key) }
    }

    store.commit(batch)
    expect_same(edit store, model)
  }

  expect_same(edit store, model)
}

fn expect_same(edit store: Store, model: Map<Text, List<u8>>) {
  for group in 0..4 {
    var expected = List<(Text, List<u8>)>()
    for item in 0..4 {
      expect store.get("{group}/{item}") == model.get("{group}/{item}")
      if model.get("{group}/{item}") is some(value) { expected.push(("{item}", value)) }
    }

    expect scanned(store, "{group}/") == expected
    for from in ["1", "2x", "4"] {
      expect scanned(store, "{group}/", from) == expected.filter(row => row.0 >= from)
    }

    expect store.may_have_prefix("{group}/") or expected.is_empty()
    expect not store.may_have_prefix("{group}-") and not store.may_have_prefix("{group}/4")
  }
}

test "the store agrees with a map" (steps: List<Step>) {
  create("db")
  var model = Map<Text, List<u8>>(), version: u8 = 0
  for session in steps.split_where(step => step is :reopen) {
    take_steps(session, edit model, edit version)
  }

  take_steps([], edit model, edit version)
}

fn put(key: Str) {
  var store = open("db", :writing)
  store.commit(batch_of(key))
}

test "many commits leave few files" {
  create("db")
  for n in 0..100 { put("{n}") }
  expect io.list_names("db").size <= 8 and scanned(open("db", :reading), "").size == 100
}

test "a commit clears away what a crash left behind, and no other file" {
  create("db")
  for name in ["run-7", ".run-8.7a18676a33931f5c.saving~", "notes"] { Fs.files["db/{name}"] = [] }
  put("a")
  expect io.list_names("db") == ["manifest", "notes", "queue", "run-0"]
}

fn batch_of(key: Str) -> Batch {
  var batch = Batch()
  batch[key] = copy "value".bytes
  batch
}

fn derive(key: Str) {
  var store = open("db", :writing)
  store.add_derived(batch_of(key))
}

fn has_derived(key: Str) -> Bool {
  var store = open("db", :reading)
  store.get_derived(key) is not none
}

test "derived rows last until the next commit" {
  create("db")
  put("fact")
  for key in ["a", "b"] { derive(key) }
  expect has_derived("a") and has_derived("b") and not has_derived("fact")

  put("fact")
  expect not has_derived("a")

  var store = open("db", :writing)
  store.add_derived(batch_of("c"))
  expect store.get_derived("c") is not none and store.get("c") is none
  store.commit(Batch())
  expect store.get_derived("c") is none
}

test "compacting clears away damaged derived rows" {
  create("db")
  derive("a")
  Fs.files["db/run-0"] = []
  expect has_derived("a") fails DerivedFault.damaged(Damaged { file: "db/run-0" })

  var store = open("db", :writing)
  store.compact()
  expect store.get_derived("a") is none and not io.exists("db/run-0")
}

test "creating a store never loses data" {
  expect open("db", :reading) fails FolderProblem.no_store
  create("db")
  put("a")
  create("db")
  expect scanned(open("db", :reading), "").size == 1

  io.remove("db/manifest")
  expect create("db") fails FolderProblem.has_other_files
}

test "a change to any byte of the manifest, or a cut there, is noticed" {
  create("db")
  put("a")
  whole = io.read("db/manifest")
  for at in 0..whole.size {
    var flipped = copy whole
    flipped[at] ^= 1
    for contents in [flipped, copy whole[..at]] {
      Fs.files["db/manifest"] = contents
      expect open("db", :reading) fails Damaged { file: "db/manifest" }
    }
  }
}

test "readers share the store" {
  create("db")
  put("a")
  var first = open("db", :reading), second = open("db", :reading)
  expect first.get("a") is not none and second.get("a") is not none
}

type Tenths = Int where 1 <= it <= 6

// Someone who opens the store `gap` after the visitor before, and keeps it open for `stay`.
data Visitor { access: Access, gap: Tenths, stay: Tenths }
type Visitors = List<Visitor> where it.size <= 7

// These count from the start of the test.
data Visit { arrived: Duration, entered: Duration, left: Duration }

fn visit(visitor: Visitor, start: MonotonicTime, arrived: Duration) -> Visit {
  _ = tasks.sleep(arrived)
  _store = open("db", visitor.access)
  entered = Clock.monotonic() - start
  _ = tasks.sleep(100ms * visitor.stay)
  Visit { arrived, entered, left: Clock.monotonic() - start }
}

test "everyone waits for just those who came earlier, and a reader only for writers" (
  visitors: Visitors,
  is_older_store: Bool,
) {
  sim.set_max_delay(0ms)  // Then all of the time that's measured is spent waiting for others.
  create("db")
  if is_older_store { Fs.files.retain((name, _) => name == "db/manifest") }

  start = Clock.monotonic()
  visits = tasks.map_index(visitors.size, at => {
    visit(visitors[at], start, 100ms * visitors[..=at].sum(visitor => visitor.gap))
  })

  for at, own in visits {
    var turn = own.arrived
    for earlier in 0..at {
      if visitors[at].access is :reading and visitors[earlier].access is :reading { continue }
      turn = max(turn, visits[earlier].left)
    }

    expect turn <= own.entered < turn + 50ms
  }
}

// This is a total that would save its levels, run by a user who may only read the store.
test "a writer who may only read the queue doesn't go ahead of one who's waiting" {
  create("db")
  start = Clock.monotonic()
  visits = tasks.map_index(6, at => {
    if at == 2 {
      _ = tasks.sleep(150ms)
      file_details.chmod("db/queue", 0x124)  // r--r--r--
    }

    visit(Visitor { access: :writing, gap: 1, stay: 6 }, start, 100ms * at)
  })

  expect visits[2..].all(later => later.entered >= visits[1].left)
}

fn commit_twice(first_failure: Int, second_failure: Int) -> List<Text> {
  var store = open("db", :writing), acknowledged = List<Text>()
  for (key, failing) in [("b", first_failure), ("c", second_failure)] {
    Fs.failing_changes = [failing]
    store.commit(batch_of(key)) catch io.Error(_) { continue }
    acknowledged.push(key)
  }

  Fs.failing_changes = []
  acknowledged
}

// The first may fail with its manifest in place, so the second mustn't write over its run.
test "a commit after one that failed damages nothing, even if it fails too" {
  create("db")
  put("a")
  acknowledged = commit_twice(each(0..16), each(0..16))
  var store = open("db", :reading)
  for key in acknowledged + ["a"] { expect store.get(key) is not none }
}

test "a store that's moved into the place of an open one is left alone" {
  create("db")
  put("b")
  io.rename("db", "new")
  create("db")
  put("a")

  var running = open("db", :writing)
  io.rename("db", "old")
  io.rename("new", "db")
  running.add_derived(batch_of("level"))
  _ = take running

  expect scanned(open("db", :reading), "").map(row => row.0) == ["b"]
}
