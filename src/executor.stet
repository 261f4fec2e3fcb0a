// Evaluates a plan's parts, a level at a time.
import ./rollup { Rollup, Summary }
import ./subgraph { Levels }

// Returns each part's summary.
pub fn execute(take levels: Levels) -> Map<Text, Summary> {
  Levels { names, nodes, ends } = take levels
  var rollup = Rollup(nodes)
  for end in ends {
    while rollup.summaries.size < end { rollup.evaluate_next() }
  }

  var summaries = Map<Text, Summary>()
  for at, name in take names { summaries[name] = rollup.summaries[at] }
  summaries
}
