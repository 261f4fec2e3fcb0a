# rollup

Keeps dated parts lists and suppliers' declarations in a folder, and says how much of a substance
each vehicle contains: the total, the paths that contribute most, and the missing declarations.

## Running it
Build it with `stet build`, which writes tmp/main. Here that's called `rollup`.

    $ rollup fleet init
    $ rollup fleet link car door 4
    $ rollup fleet link car bolt 10
    $ rollup fleet link door bolt 6 --from 2026-01-01
    $ rollup fleet link door seal 1
    $ rollup fleet declare bolt lead=3 zinc=40
    $ rollup fleet total lead --on 2027-01-07
    lead on 2027-01-07
    car: at least 102 mg, INCOMPLETE
      72 mg: car > 4 x door > 6 x bolt
      30 mg: car > 10 x bolt
      undeclared: 4 x seal
    $ rollup fleet link seal car 1
    rollup: seal would contain itself: seal > car > door > seal
    $ rollup fleet declare seal lead=0
    $ rollup fleet total lead car --on 2025-06-01 --explain
    lead on 2025-06-01
    car: 30 mg, complete
      30 mg: car > 10 x bolt
    plan: worked up, evaluated 2 parts in 2 levels, and reused 0

| `rollup STORE …` | What it does |
|-|-|
| `init` | Makes an empty store |
| `link ASSEMBLY COMPONENT QUANTITY` | Sets the quantity for the days `--from` one date `--through` another. Both are included, and an end that's left out is open |
| `unlink ASSEMBLY COMPONENT` | Stops using the component, on the same terms |
| `declare PART SUBSTANCE=MG...` | Replaces a basic part's whole declaration. For a clean part, give a 0, as in `lead=0` |
| `withdraw PART` | Makes the part undeclared again |
| `load --links FILE --declarations FILE` | Reads either CSV file or both, as one change. Links have the columns `assembly,component,quantity,from,through`, and declarations have `part,substance,milligrams` |
| `total SUBSTANCE [VEHICLE...]` | Totals the named parts, or all vehicles, `--on` a date or today in UTC. It also takes `--paths N` (5 by default), `--plan down` or `up`, `--no-save` and `--explain` |
| `show PART` | Prints a part's declaration or components, and where it's used |
| `compact` | Merges the store's files, checks every row, and discards the saved levels |

It exits with 1 if a change is refused or a part is unknown, 2 for bad arguments or input, and 3 if
the store or the output fails. An incomplete total is still an answer, and exits with 0.

## How it works
- **The store** (src/storage) is a log-structured merge tree of checksummed files. It indexes links
  in both directions, and parts by substance, so a query reads only what it reaches.
- **The planner** walks down from the vehicles and up from the substance by turns, and keeps the walk
  that finishes first. The walk up starts from the undeclared parts too.
- **The executor** evaluates each part once, from the lowest level up, with integers of any size. It
  saves finished levels, where later queries for that substance and date pick them up.

With a million links among 300,000 parts, loading took 4 s and 770 MB of memory, and the store was
81 MB. Totaling every vehicle took 0.1 s for a rare substance. For one that's in nearly every part it
took 2.3 s, and 0.4 s the second time. A load, and the parts that a query reaches, have to fit in
memory.

## What's proved, and what isn't
Proved, for every input:
- Over the parts and links that the planner hands it, the executor's total is the sum over every path,
  with the quantities multiplied along each. So is its count of undeclared pieces, and an assembly is
  incomplete if any of its components is. A saved part is taken at its saved value.
- The search for cycles misses none among the links that it's given, on any day, and a change is only
  committed after that search has found none. This rests on a ranking of the parts that's checked on
  every call. Gathering the links to search is only tested.
- Setting a quantity for some dates gives it on just those days, and leaves the others alone.
- A commit writes its new file before it saves the manifest, and clears away old files only afterward.
  The step that puts new facts in a manifest drops its saved levels.

Checked at run time: every block's checksum as it's read, and that the pieces in a list of missing
declarations add up to the executor's count.

Only tested:
- Against a model that follows every path: finding the right parts and links in both directions, the
  indexes, reusing saved levels, the heaviest paths, the missing declarations, and that exactly the
  right links are refused.
- In simulation: that a change is whole or absent after a kill, a power cut or a failing disk, that
  commands at the same time act as if they took turns, that an interrupted query carries on from its
  saved levels, and that a damaged file gives an error or the right answer.
- With examples: the command line, the CSV files and the printed text. test/large.sh runs the built
  program on a million links, and on a chain of 100,000 assemblies.
