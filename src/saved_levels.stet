// The summaries of parts that earlier queries finished. They last until the data next changes.
//
// Levels are saved from the bottom up. So if a part is saved, each of its components is either
// saved or clean.
import big { Nat }
import bytes { Bytes }
import ./catalog { Scope }
import ./rollup { Summary }
import ./storage/store { Batch, DerivedFault, Store }

// The numbers are in binary, which unlike decimal is quick to write however long they are.
data SavedSummary { milligrams: List<u8>, unknown_pieces: List<u8>, heaviest_path: List<u8> }

SavedSummary is Bytes {
  is_saved = true
  unknown_pieces as "undeclared_pieces"
}

// An older store's levels each count just one spelling. None of their keys starts with a tab, so
// they're never read, and are discarded with the rest.
fn key(scope: Scope, part: Str) -> Text { "\t{scope.substance.key}\t{scope.day}\t{part}" }

pub fn add(edit batch: Batch, scope: Scope, part: Str, summary: Summary) {
  batch[key(scope, part)] = encoded(summary)
}

pub fn get(edit store: Store, scope: Scope, part: Str) -> Summary? {
  decoded(try store.get_derived(key(scope, part)))
}

// Saved levels are the store's only derived rows.
pub fn describe(fault: DerivedFault) -> Text {
  problem = match fault {
    :damaged(damaged) => damaged.describe()
    :unreadable(e) => e.unquoted()
  }

  "{problem}. That file holds only saved levels, and none of your data. Run compact to discard them."
}

// A summary reads back exactly, however large its numbers are.
pub proof fn reads_back(summary: Summary) {
  claim if encoded(summary) returns row {
    if decoded(row) returns back {
      back.milligrams.value() == summary.milligrams.value()
        and back.unknown_pieces.value() == summary.unknown_pieces.value()
        and back.heaviest_path.value() == summary.heaviest_path.value()
    }
  }
}

fn encoded(summary: Summary) -> List<u8> {
  bytes.encode(SavedSummary {
    milligrams: summary.milligrams.bytes(),
    unknown_pieces: summary.unknown_pieces.bytes(),
    heaviest_path: summary.heaviest_path.bytes(),
  })
}

fn decoded(row: [u8]) -> Summary {
  saved = bytes.try_decode<SavedSummary>(row)
    else panic("a row that passed its checksum is one that add made")
  Summary {
    milligrams: Nat.from_bytes(saved.milligrams),
    unknown_pieces: Nat.from_bytes(saved.unknown_pieces),
    heaviest_path: Nat.from_bytes(saved.heaviest_path),
  }
}
