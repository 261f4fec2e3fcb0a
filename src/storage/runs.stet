// A run is a file of rows, sorted by key, that never changes once it's written. It holds blocks of
// rows, and then an index of the blocks. Whatever points at some bytes also holds their checksum,
// so damage, or another run's file, is noticed as soon as it's read.
import bytes { Bytes }
import crc
import io

const block_bytes = 4096

// A row with no value says that the key was removed, and hides it in older runs.
pub data Row { key: Text, value: List<u8>? }

pub fn Row.byte_count(self) -> Size { @key.size + (@value?.size else 0) }

pub data Extent { offset: Size, size: Size, checksum: u32 }

data Block { rows: List<Row> }
Block is Bytes { is_saved = true }

data BlockEntry { last_key: Text, row_count: Size, extent: Extent }

data Index { blocks: List<BlockEntry> }
Index is Bytes { is_saved = true }

pub data Damaged { file: Text }

pub fn Damaged.describe(self) -> Text { "{@file} is damaged" }

// Saves the rows that `fill` adds, which have to be in order. Returns where the index is.
pub fn write<E>(
  folder: io.Folder,
  name: Str,
  fill: fn(fn(take Row) fails io.Error) fails E | io.Error,
) -> Extent {
  var writer = Writer {}, index_extent: Extent? = none
  folder.save_with(name, add => {
    fill(row => {
      writer.add(row)
      if writer.pending_bytes >= block_bytes { add(writer.end_block()) }
    })

    add(writer.end_block())
    index = bytes.encode(Index { blocks: writer.blocks })
    index_extent = writer.place(index)
    add(index)
  })

  index_extent else panic("a saved run has an index")
}

type Writer {
  pending: List<Row> = [],
  pending_bytes: Size = 0,
  blocks: List<BlockEntry> = [],
  offset: Size = 0,
}

fn Writer.add(edit self, take row: Row) {
  @pending_bytes += row.byte_count()
  @pending.push(row)
}

// Returns the bytes of the pending rows' block, or no bytes if there are no such rows.
fn Writer.end_block(edit self) -> List<u8> {
  block = Block { rows: replace(edit @pending, []) }
  last = block.rows.last() else return []
  encoded = bytes.encode(block)
  extent = @place(encoded)
  @blocks.push(BlockEntry { last_key: last.key, row_count: block.rows.size, extent })
  @pending_bytes = 0
  encoded
}

fn Writer.place(edit self, contents: [u8]) -> Extent {
  extent = Extent { offset: @offset, size: contents.size, checksum: crc.crc32c(0, contents) }
  @offset += contents.size
  extent
}

// `cache` has the blocks that lookups have read, by their position in `blocks`.
pub type Run { file: io.File, blocks: List<BlockEntry>, cache: Map<Int, List<Row>> = Map() }

pub fn open(folder: io.Folder, name: Str, index_extent: Extent) -> Run {
  file = folder.open(name)
  index = bytes.try_decode<Index>(read_checked(file, index_extent))
    else fail Damaged { file: file.name }
  Run { file, blocks: index.blocks }
}

pub fn Run.file_name(self) -> Text { @file.name }

fn read_checked(file: io.File, extent: Extent) -> List<u8> {
  // Only bytes that match their checksum are used.
  claim if succeeds { crc.crc32c(0, result) == extent.checksum }

  contents = file.read_exact(extent.offset, extent.size) else fail Damaged { file: file.name }
  if crc.crc32c(0, contents) != extent.checksum { fail Damaged { file: file.name } }
  contents
}

pub fn Run.read_block(self, at: Size) -> List<Row> {
  block = bytes.try_decode<Block>(read_checked(@file, @blocks[at].extent))
    else fail Damaged { file: @file.name }
  block.rows
}

pub fn Run.get(edit self, key: Str) -> Row? {
  block = try @cache_block_for(key)
  row = try @first_from(block, key)
  if row.key == key { row } else { none }
}

// Whether any row's key has the prefix, even if the row is a removal.
pub fn Run.has_prefix(edit self, prefix: Str) -> Bool {
  block = @cache_block_for(prefix) else return false
  @first_from(block, prefix) is some(row) and row.key.starts_with(prefix)
}

// Returns the position of the block that has this key, or else the next key after it.
fn Run.cache_block_for(edit self, key: Str) -> Size? {
  at = @blocks.partition_point(block => block.last_key < key)
  if at == @blocks.size { return none }
  if not @cache.has(at) { @cache[at] = @read_block(at) }
  at
}

fn Run.first_from(self, block: Size, key: Str) -> read Row? {
  rows = @cache.get(block) else panic("the block was just cached")
  rows.get(rows.partition_point(each => each.key < key))
}

// Returns the start and the end of the range of blocks that may have keys with this prefix, leaving
// out those before `prefix + from`.
pub fn Run.blocks_under(self, prefix: Str, from: Str = "") -> (Size, Size) {
  first_key = prefix + from
  start = @blocks.partition_point(block => block.last_key < first_key)
  inside = @blocks[start..].partition_point(block => block.last_key.starts_with(prefix))
  (start, min(start + inside + 1, @blocks.size))
}

// Estimates the number of those keys, to within two blocks, without reading any.
pub fn Run.estimate_rows(self, prefix: Str, from: Str = "") -> Int {
  (start, end) = @blocks_under(prefix, from)
  if end - start <= 2 { 0 } else { @blocks[start + 1..end - 1].sum(block => block.row_count) }
}
