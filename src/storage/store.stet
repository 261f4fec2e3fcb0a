// An ordered key-value store in a folder: a log-structured merge tree. Each commit writes one new
// run, and takes effect when the manifest, which lists the runs, is replaced.
//
// It has two layers of rows: the facts, and rows that were derived from them. The manifest that
// brings in new facts lists no derived rows, so those can't be stale, even after a crash.
import bytes { Bytes }
import crc
import file_trees
import io
import ./merge
import ./runs { Damaged, Row, Run }
import ./turns { Access }

const manifest_name = "manifest"
const run_prefix = "run-"

// `byte_count` is the size of the keys and values, which decides when runs are merged.
data RunEntry { number: Size, byte_count: Size, index: runs.Extent }

// The runs go from oldest to newest. No number that a manifest has listed is used again.
data Manifest { next_run: Size = 0, facts: List<RunEntry> = [], derived: List<RunEntry> = [] }
Manifest is Bytes { is_saved = true }

type Layer = facts | derived

fn Manifest.entries(self, layer: Layer) -> [RunEntry] {
  match layer {
    :facts => @facts
    :derived => @derived
  }
}

fn Manifest.replacing(self, layer: Layer, take entries: List<RunEntry>) -> Manifest {
  // Derived rows never outlive the facts that they came from.
  claim result.facts == @facts or result.derived.is_empty()

  match layer {
    :facts => Manifest { ..self, facts: entries, derived: [] }
    :derived => Manifest { ..self, derived: entries }
  }
}

pub type FolderProblem = no_store | has_other_files

// The trouble is with a file that holds only derived rows, which `compact` discards unread.
pub type DerivedFault = damaged(Damaged) | unreadable(io.Error)

// `derived` is opened when it's first needed, so that damage to it can't stand in the way of a
// commit, which discards it.
pub type Store {
  folder: io.Folder,
  lock: io.Lock,
  pub readonly access: Access,
  manifest: Manifest,
  facts: List<Run>,
  derived: List<Run>? = none,
}

// Makes an empty store. If there's one already, it keeps its data.
pub fn create(path: Path) {
  folder = io.Folder.open_or_create(path)
  _lock = wait_for_turn(folder, :writing)
  manifest = read_manifest(folder) catch FolderProblem(_) {
    // This also keeps a store that has lost its manifest from being taken for an empty one.
    if not folder.list_names().all(name => file_trees.is_unfinished(name)) {
      fail FolderProblem.has_other_files
    }

    Manifest {}
  }

  save_manifest(folder, manifest)
  turns.make_queue(folder) catch e { turns.warn(e) }
}

pub fn open(path: Path, access: Access) -> Store {
  folder = open_folder(path, access) catch io.Error { reason: :missing, .. } {
    fail FolderProblem.no_store
  }

  lock = wait_for_turn(folder, access)
  manifest = read_manifest(folder)
  facts = manifest.facts.map(entry => open_run(folder, entry))
  Store { folder, lock, access, manifest, facts }
}

fn open_folder(path: Path, access: Access) -> io.Folder {
  match access {
    :reading => io.Folder.open_to_read(path)
    :writing => io.Folder.open_to_edit(path)
  }
}

// An older store has no queue until its first writer comes. A folder with no store never gets one.
fn wait_for_turn(folder: io.Folder, access: Access) -> io.Lock {
  if access is :writing and folder.exists(manifest_name) {
    // A read-only store does without one. If it's there but can't be used, `lock` says so.
    turns.make_queue(folder) catch _ {}
  }

  turns.lock(folder, access)
}

fn run_name(number: Size) -> Text { "{run_prefix}{number}" }

fn open_run(folder: io.Folder, entry: RunEntry) -> Run {
  runs.open(folder, run_name(entry.number), entry.index)
}

// The file is a checksum, and then the manifest.
fn read_manifest(folder: io.Folder) -> Manifest {
  file = folder.open(manifest_name) catch io.Error { reason: :missing, .. } {
    fail FolderProblem.no_store
  }

  contents = file.read_all()
  if contents.size < 4 or contents.le32(0) != crc.crc32c(0, contents[4..]) {
    fail Damaged { file: file.name }
  }

  bytes.try_decode<Manifest>(contents[4..]) else fail Damaged { file: file.name }
}

fn save_manifest(folder: io.Folder, manifest: Manifest) {
  claim if succeeds { io.Folder.save(durable: true) returned _ }

  encoded = bytes.encode(manifest)
  folder.save(manifest_name, concat([crc.crc32c(0, encoded).le_bytes(), encoded]))
}

fn reading_derived<T: Owned>(action: fn() -> T fails Damaged | io.Error) -> T {
  action() catch failure {
    match failure {
      Damaged(damaged) => fail DerivedFault.damaged(damaged)
      io.Error(e) => fail DerivedFault.unreadable(e)
    }
  }
}

fn Store.open_derived(edit self) {
  if @derived is none {
    @derived = reading_derived(() => @manifest.derived.map(entry => open_run(@folder, entry)))
  }
}

fn Store.runs(self, layer: Layer) -> edit List<Run> {
  match layer {
    :facts => @facts
    :derived => @derived else panic("the derived runs have been opened")
  }
}

pub fn Store.get(edit self, key: Str) -> List<u8>? { newest_value(edit @facts, key) }

pub fn Store.get_derived(edit self, key: Str) -> List<u8>? {
  @open_derived()
  reading_derived(() => newest_value(edit @runs(:derived), key))
}

fn newest_value(edit sources: [Run], key: Str) -> List<u8>? {
  // A block that can't be read is never taken for one that lacks the key.
  claim if succeeds { runs.read_checked never failed }

  for at in reverse 0..sources.size {
    if sources[at].get(key) is some(row) { return row.value }
  }

  none
}

// Visits each fact whose key has the prefix, in order, without the prefix and with its value. It
// starts at `prefix + from`.
pub fn Store.scan<E>(self, prefix: Str, visit: fn(Str, [u8]) fails E, from: Str = "") {
  merge.each_row(@facts, [], prefix, from, row => {
    if row.value is some(value) { visit(row.key.trim_prefix(prefix), value) }
  })
}

// Returns false only if no fact's key has the prefix. A key that was removed may still count. It
// reads at most one block of each run.
pub fn Store.may_have_prefix(edit self, prefix: Str) -> Bool {
  claim if succeeds { runs.read_checked never failed }

  for edit run in @facts {
    if run.has_prefix(prefix) { return true }
  }

  false
}

// Roughly how many rows a scan would read.
pub fn Store.estimate_rows(self, prefix: Str, from: Str = "") -> Int {
  @facts.sum(run => run.estimate_rows(prefix, from))
}

// New values by key, where none removes the key.
pub type Batch = Map<Text, List<u8>?>

// Stores all of the batch or none of it, and discards the derived rows. It's durable once this
// returns.
pub fn Store.commit(edit self, take batch: Batch) {
  claim if succeeds { save_manifest returned _ }

  // Neither this run of the program nor a later one can read a row that was derived before.
  claim before save_manifest(_, saved) { saved.derived.is_empty() }
  claim if succeeds { @derived is none and @manifest.derived.is_empty() }

  @add_to(:facts, batch)
}

// Stores rows that last until the next commit.
pub fn Store.add_derived(edit self, take batch: Batch) {
  @open_derived()

  // This reads the runs that it merges. A write that fails isn't their fault.
  files = @runs(:derived).map(run => run.file_name())
  @add_to(:derived, batch) catch failure {
    match failure {
      Damaged(damaged) => fail DerivedFault.damaged(damaged)
      io.Error(e) if files.has(e.path) => fail DerivedFault.unreadable(e)
      io.Error(e) => fail e
    }
  }
}

// Merges all the facts into one run, which reads and checks each, and discards the derived rows.
pub fn Store.compact(edit self) { @commit_merged(:facts, [], 0) }

fn Store.add_to(edit self, layer: Layer, take batch: Batch) {
  rows = sorted_rows(batch)
  kept = runs_to_keep(@manifest.entries(layer), rows.sum(row => row.byte_count()))
  @commit_merged(layer, rows, kept)
}

fn sorted_rows(take batch: Batch) -> List<Row> {
  var rows = List<Row>()
  for key, value in take batch { rows.push(Row { key, value }) }
  rows.sort_by(row => row.key[..])
  rows
}

// A new run takes in the newest runs until the next is over twice its size. So there are only
// logarithmically many, and a row is rewritten logarithmically often.
fn runs_to_keep(entries: [RunEntry], new_bytes: Int) -> Size {
  var kept = entries.size, merged_bytes = new_bytes
  while kept > 0 and entries[kept - 1].byte_count / 2 <= merged_bytes {
    kept -= 1
    merged_bytes += entries[kept].byte_count
  }

  kept
}

// Replaces all but a layer's oldest `kept` runs with one that has their rows and the new ones.
fn Store.commit_merged(edit self, layer: Layer, take rows: List<Row>, kept: Size) {
  require @access is :writing

  // A crash can't leave a manifest that lists a run that's unwritten or gone.
  claim before save_manifest(_, _) { write_run returned _ }
  claim before remove_unlisted(_, listed) { save_manifest(manifest: listed) returned _ }
  claim if succeeds { save_manifest returned _ }

  // If the save below fails, its manifest may be in place all the same, so the number is spent.
  number = @manifest.next_run
  @manifest.next_run += 1

  entry = write_run(@folder, number, @runs(layer)[kept..], rows, is_oldest: kept == 0)
  run = open_run(@folder, entry)
  manifest = @manifest.replacing(layer, @manifest.entries(layer)[..kept] + [entry])
  save_manifest(@folder, manifest)

  @manifest = manifest
  @runs(layer).truncate(kept)
  @runs(layer).push(run)
  if layer is :facts { @derived = none }
  remove_unlisted(@folder, manifest) catch e {
    Log.line("rollup: an unused file is left until the next change: {e}")
  }
}

fn write_run(
  folder: io.Folder,
  number: Size,
  sources: [Run],
  take rows: List<Row>,
  is_oldest: Bool,
) -> RunEntry {
  var byte_count = 0
  index = runs.write(folder, run_name(number), add => {
    merge.each_row(sources, replace(edit rows, []), "", "", row => {
      // In the oldest run, a removal has nothing left to hide.
      if row.value is not none or not is_oldest {
        byte_count += row.byte_count()
        add(row)
      }
    })
  })

  RunEntry { number, byte_count, index }
}

// Removes the runs that have been merged, and whatever a crash left behind.
fn remove_unlisted(folder: io.Folder, manifest: Manifest) {
  listed = manifest.facts + manifest.derived
  for name in folder.list_names() {
    is_unlisted_run = name.strip_prefix(run_prefix)?.to_int() is some(number)
      and not listed.any(entry => entry.number == number)
    if is_unlisted_run or file_trees.is_unfinished(name) { folder.remove(name, durable: false) }
  }
}
