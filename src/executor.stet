// Evaluates a plan's parts a level at a time, and saves the levels as they're finished, so that a
// query that's interrupted or repeated carries on from there.
import io
import system
import ./catalog { Scope }
import ./rollup { Rollup, Summary, is_sum_over, routes_from }
import ./saved_levels
import ./storage/store { Batch, DerivedFault, Store }
import ./subgraph { Levels, are_distinct }

// A save takes several syncs, so small levels are saved together once they have this many parts.
const parts_per_save = 10_000

// Returns each part's summary. Nothing is saved if the store is only open for reading.
pub fn execute(
  edit store: Store,
  scope: Scope,
  take levels: Levels,
  min_save: Size = parts_per_save,
) -> Map<Text, Summary> {
  proved require levels.names.size == levels.nodes.size and are_distinct(levels.names)

  // Each name gets the sum over the paths from its own node, and no other name gets anything.
  claim if succeeds {
    every at, name in old levels.names {
      result.get(name) is some(summary) and is_sum_over(summary, routes_from(old levels.nodes, at))
    }
  }

  claim if succeeds {
    every name, _ in result { (old levels.names).has(name) }
  }

  Levels { names, nodes, ends } = take levels
  var rollup = Rollup(nodes), unsaved = Batch(), is_saving = store.access is :writing
  for end in ends {
    for at in rollup.summaries.size..end {
      rollup.evaluate_next()

      // A clean basic part is as quick to read again as its summary would be.
      is_clean = rollup.nodes[at] is :known(milligrams) and milligrams.is_zero()
      if is_saving and not is_clean and rollup.nodes[at] is not :finished(_) {
        saved_levels.add(edit unsaved, scope, names[at], rollup.summaries[at])
      }
    }

    // Once a save has failed, no higher level may be saved, as the parts below it would seem clean.
    if not unsaved.is_empty() and (unsaved.size >= min_save or end == names.size) {
      is_saving = try_to_save(edit store, replace(edit unsaved, Batch()))
    }
  }

  var summaries = Map<Text, Summary>()
  for at, name in take names {
    invariant at <= rollup.summaries.size
    invariant every done in 0..at {
      summaries.get((old levels.names)[done]) == rollup.summaries[done]
    }

    summaries[name] = rollup.summaries[at]
  }

  summaries
}

// The answer doesn't depend on saving, so a full disk needn't stop it.
fn try_to_save(edit store: Store, take summaries: Batch) -> Bool {
  store.add_derived(summaries) catch failure {
    reason = match failure {
      io.Error(e) => "{e}"
      DerivedFault(fault) if fault is :damaged(_) => fail fault
      DerivedFault(fault) => saved_levels.describe(fault)
    }

    Log.line("rollup: going on without saving levels: {system.unquoted_line(reason)}")
    return false
  }

  true
}
