// Evaluates a plan's parts a level at a time, and saves the levels as they're finished, so that a
// query that's interrupted or repeated carries on from there.
import io
import ./catalog { Scope }
import ./rollup { Rollup, Summary }
import ./saved_levels
import ./storage/store { Batch, Store }
import ./subgraph { Levels }

// A save takes several syncs, so small levels are saved together once they have this many parts.
const parts_per_save = 10_000

// Returns each part's summary. Nothing is saved if the store is only open for reading.
pub fn execute(
  edit store: Store,
  scope: Scope,
  take levels: Levels,
  min_save: Size = parts_per_save,
) -> Map<Text, Summary> {
  Levels { names, nodes, ends } = take levels
  var rollup = Rollup(nodes), unsaved = Batch(), is_saving = store.access is :writing
  for end in ends {
    for at in rollup.summaries.size..end {
      rollup.evaluate_next()

      // A clean basic part is as quick to read again as its summary would be.
      if is_saving and rollup.nodes[at] is not (:finished(_) | :declared(0)) {
        saved_levels.add(edit unsaved, scope, names[at], rollup.summaries[at])
      }
    }

    // Once a save has failed, no higher level may be saved, as the parts below it would seem clean.
    if not unsaved.is_empty() and (unsaved.size >= min_save or end == names.size) {
      is_saving = try_to_save(edit store, replace(edit unsaved, Batch()))
    }
  }

  var summaries = Map<Text, Summary>()
  for at, name in take names { summaries[name] = rollup.summaries[at] }
  summaries
}

// The answer doesn't depend on saving, so a full disk needn't stop it.
fn try_to_save(edit store: Store, take summaries: Batch) -> Bool {
  store.add_derived(summaries) catch io.Error(e) {
    Log.line("rollup: going on without saving levels: {e}")
    return false
  }

  true
}
