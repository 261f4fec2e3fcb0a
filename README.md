# rollup

rollup tells an automaker's compliance team how much of a substance, such as lead, each vehicle
contains, and whether that's within a limit.

It works from two kinds of data, which it keeps in a folder called a *store*. A *link* says how many of a
component an assembly uses. A *declaration* is a supplier's statement of what one basic part contains.
Either can apply to just some dates. rollup multiplies the quantities down from each vehicle and adds up
the milligrams. If nothing says how much of the substance a part holds, it names that part, and never
counts it as clean.

The arithmetic and the check against a limit are proved. Reading your files, storing them and finding a
vehicle's parts are mostly only tested. [The last section](#whats-proved-and-whats-only-tested) says
exactly which is which.

## Checking a fleet against a limit
Build the program in this folder, and move to an empty one to try it.

```sh
stet build
alias rollup="$PWD/tmp/main"
cd "$(mktemp -d)"
```

Make a file of links and a file of declarations. The dates `from` and `through` are both included, and
an empty one leaves that end open.

```sh
cat > links.csv <<'END'
assembly,component,quantity,from,through
car,door,4,,
car,bolt,10,,
door,bolt,6,2026-01-01,
door,seal,1,,
van,bolt,8,,
END
cat > declarations.csv <<'END'
part,substance,milligrams
bolt,lead,3
bolt,zinc,40
END
```

Make a store named `fleet`, load both files, and total the lead. The report has every *vehicle*, which
is an assembly that has components on that date, and that no other uses on it.

```console
$ rollup fleet init
$ rollup fleet load --links links.csv --declarations declarations.csv
$ rollup fleet total lead --on 2027-01-07
lead on 2027-01-07
car: at least 102 mg, INCOMPLETE
  72 mg: car > 4 x door > 6 x bolt
  30 mg: car > 10 x bolt
  undeclared: 4 x seal
van: 24 mg, complete
  24 mg: van > 8 x bolt
```

Under each total are the paths that contribute most, and then any *unknown* parts, whose amounts nothing
gives. Here nobody has declared the seal, so the car's total is only a lower bound. When the supplier
says that the seal has no lead, record that, and check the vehicles against a limit of 100 mg.

```console
$ rollup fleet declare seal lead=0
$ rollup fleet total lead --on 2027-01-07 --paths 0 --limit 100
lead on 2027-01-07
car: 102 mg, complete
van: 24 mg, complete
limit 100 mg: 1 of 2 cleared
  not cleared: car
$ echo $?
4
```

A vehicle is *cleared* if its total is complete and no more than the limit. The command exits with 0 if
there's at least one vehicle and all are cleared, and otherwise with 4.

## The commands
| `rollup STORE …` | What it does |
|-|-|
| `init` | Makes an empty store |
| `link ASSEMBLY COMPONENT QUANTITY` | Sets the quantity for the days `--from` one date `--through` another. Both are included, and an end that's left out is open |
| `unlink ASSEMBLY COMPONENT` | Stops using the component, on the same terms |
| `declare PART SUBSTANCE=MG...` | Replaces a basic part's whole declaration, on the same terms. For a clean part, give a 0, as in `lead=0`. With `--partial`, it sets only the substances named |
| `withdraw PART` | Removes the part's declarations, whole or partial, on the same terms |
| `load --links FILE --declarations FILE` | Reads either CSV file or both, as one change. Links have the columns `assembly,component,quantity,from,through`, and declarations have `part,substance,milligrams`, with both `from,through` or neither. An empty date is open. With `--partial`, the declarations set only the substances named |
| `total SUBSTANCE [VEHICLE...]` | Totals the named parts, or all vehicles, `--on` a date or today in UTC. It also takes `--paths N` (5 by default), `--limit MG`, `--plan down` or `up`, `--no-save` and `--explain` |
| `show PART` | Prints a part's declarations or components, and where it's used |
| `compact` | Merges the store's files, checks every row, and discards the saved levels |

A command exits with 1 if a change is refused or there's no part of that name, 2 for bad arguments or
input, 3 if the store or the output fails, and 4 if a check against `--limit` says no, which puts no error
on standard error. Without `--limit`, an incomplete total is still an answer, and exits with 0.

A total saves its working in the store, as *saved levels*, so that the next one is quicker. If a file of
those is damaged, missing or unreadable, the error says so, and `compact` puts it right.

## Fine points
The examples here carry on from the one above.

**A part can be unknown for four reasons,** and the report says which, with the number of its pieces.

| The report says | What it means |
|-|-|
| undeclared | The part has no declaration and no parts list, on any date. |
| no parts list on this date | The part is an assembly, but has components only on other dates. |
| no declaration on this date | The part is declared only for other dates. |
| not declared for this substance | The day's declaration is partial, and doesn't name the substance. |

**An INCOMPLETE vehicle is never cleared,** however low its total, since its unknown parts could hold
any amount. A limit is in whole milligrams, from 0 to 2^63 - 1, and any part can be checked by name.
With no names, only the date's vehicles are checked, which leaves out one whose parts list has run out.
Name a vehicle to be sure that it's checked.

**No assembly may contain itself,** so a change that would make one do so is refused.

```console
$ rollup fleet link van van 1
rollup: van would contain itself: van > van
```

**A mistyped substance can be cleared.** No part contains `laed`, so `total laed --limit 0` clears every
vehicle whose parts all have whole declarations, and can exit with 0. The report has a note about the
spelling, but that changes no verdict, since a banned substance should be in no part either.

**To record a supplier's change,** declare all of the new contents `--from` its first day. The totals
for earlier days stay as they were. A declaration is *whole* by default: on its days it replaces
everything, and what it leaves out counts as 0 mg.

```console
$ rollup fleet declare bolt lead=0 zinc=40 --from 2026-07-01
$ rollup fleet show bolt
bolt: declared
  whole through 2026-06-30:
    contains 3 mg of lead
    contains 40 mg of zinc
  whole from 2026-07-01:
    contains 0 mg of lead
    contains 40 mg of zinc
  used by car x10 always
  used by door x6 from 2026-01-01
  used by van x8 always
```

**To load one substance's answers safely, give `--partial`.** Without it, a file of zinc wipes those
parts' lead, and makes a part that nobody asked about lead look clean. With it, other substances keep
their amounts. On a day when a part has no whole declaration, only the substances named so far are known.

```sh
cat > zinc.csv <<'END'
part,substance,milligrams,from,through
bolt,zinc,45,2026-10-01,
clip,zinc,7,,
END
```
```console
$ rollup fleet link car clip 2
$ rollup fleet load --declarations zinc.csv --partial
$ rollup fleet total lead car --on 2026-06-30 --paths 0
lead on 2026-06-30
car: at least 102 mg, INCOMPLETE
  not declared for this substance: 2 x clip
```

A file can't have two rows for one part and substance that share a day. Without `--partial`, a part's
rows with the same dates are one whole declaration, and its rows with different dates can't share a day.

**Dates have to be headed exactly `from` and `through`.** A file of declarations that has neither is for
all dates, and may have only its three columns. Any other column might hold dates, as `From` or
`valid to` would, so the load is refused with 2. Remove that column, or add `from` and `through`, which
can be empty. A file that has both has its other columns ignored, and so does a file of links. So this
can't catch dates that are in another column of such a file, or a file whose dates were left out.

**Don't use ditto marks.** In CSV a `"` opens a cell that runs to the next one, and takes in the rows
between them. So in either kind of file, a cell that spans lines is refused with 2 if its opening quote
is followed directly by a comma or the end of the line. The error gives the line where it opens. Other
notes of several lines load. So this can't catch a stray quote that has anything else after it, even a
space. If `"see above` ends one row and `6"` ends a later one, the later row and any between are lost.

**Two names mean one substance** if they differ only in the case of the letters A to Z, or in how their
words are spaced: any run of white space, no-break spaces included, counts as one space. So `Co` and
`CO` are one. Nothing else is matched. `Pb`, `lead oxide` and `leadoxide` are three substances, and none
of them is `lead`. `total` counts every spelling, and `show` prints each as it was declared. Two
spellings for one part and day, in one `declare` or one file, are refused.

## How it works
- **The store** (src/storage) is a log-structured merge tree of checksummed files. It indexes links
  in both directions, and parts by substance, so a query reads only what it reaches. A substance is
  indexed as it was spelled, and a query finds its spellings there a character at a time. Dated
  amounts, and the days when a part lacks a whole declaration, are indexed by period, so a query reads
  only those for its date.
- **Commands take turns** in order of arrival, so queries that come later never hold up a change. Only
  `show` and `total --no-save` run side by side. The order is kept with locks on the store's empty file
  `queue`, so everyone who changes the store should be allowed to write to that.
- **The planner** walks down from the vehicles and up from the substance by turns, and keeps the walk
  that finishes first. The walk up starts from the unknown parts too.
- **The executor** evaluates each part once, from the lowest level up, with integers of any size. It
  saves finished levels, where later queries for that substance and date pick them up.
- **Unknown parts** are counted for all vehicles together, down from the vehicles and up from
  the unknown parts by turns. That's quick if many vehicles share an assembly, or if many unknown
  parts do, but not if a store has both on a large scale. One of 120,000 links took two minutes to total,
  where 20,000 vehicles shared one large platform, and another vehicle's 20,000 assemblies shared a kit
  of 20,000 undeclared parts. Naming each group's vehicles in a command of its own took under a second.

With a million links among 300,000 parts, loading took 4 s and 830 MB of memory, and the store was
89 MB. Totaling every vehicle took 0.02 s for a rare substance, with dated declarations or without. For
one that's in nearly every part it took 2.3 s, and 0.4 s the second time. After a load that declares
most of the parts in an existing store, a rare substance can take 0.25 s until the next `compact`. A
partial load of 240 substances for each of 1,000 parts, each substance from its own date, took 3 s and
270 MB in any order of rows, and 8 s to load again. A load, and the parts that a query reaches, have to
fit in memory.

## What's proved, and what's only tested
### Proved
These statements are proved for every input, unless the program panics.
- **Totals.** Each vehicle's total is the sum over every path through the parts and links that the
  planner found, with the quantities multiplied along each. A part that an earlier query saved is taken
  at its saved value, and encoding that value loses nothing.
- **"complete".** The report has a line for each total. It says "complete" just when none of those
  paths ends at a part that was found to be unknown, or was saved as incomplete. Otherwise it says
  "INCOMPLETE".
- **Limits.** A vehicle is cleared just when its total is complete and no more than the limit. A check
  exits with 0 only if the report has a vehicle, all that it has are cleared, and the whole output was
  written. That output is the report, then the verdict on the same totals, and then any line of
  `--explain`. Refusing `--help` beside a limit, and getting the same report without one, are only
  tested.
- **Cycles.** A change or a whole load is never committed if it would make a new cycle, on any day.
  One that's refused for a cycle really would leave that cycle on that day. Both take the store's word
  for what uses each part, and rest on the two checks of the search below.
- **Links.** Setting a link's quantity for some dates gives it on just those days, and leaves the
  others alone.
- **Declarations.** Declaring or withdrawing for some dates changes a part's declaration on just those
  days. A whole declaration replaces what a day had. A partial one replaces every spelling of the
  substances that it names, keeps all other amounts, and leaves a whole day whole and a partial one
  partial. A part's partial amounts, typed or loaded, are first combined into declarations that share
  no day. Each substance is in those for all of its days, and each amount there was given for those days.
- **Known amounts, when working down.** A basic part's amount is known just when the day's declaration
  is whole or names the substance. It's then the exact sum of what's declared under the substance's
  spellings. Otherwise it's unknown, and never 0 mg, and so is an assembly with no component on the day.
  The planner may work up instead, from the indexes. There it's only proved that each amount over 0 mg
  gets an index entry. That it finds the same amounts and unknown parts is only tested.
- **The store.** Links and declarations are only committed by way of the search for cycles. A change
  is one commit, which writes its new file, durably saves the list of the store's files, and only then
  clears away old ones. That list has no saved levels, so none outlives a change. A lookup never skips a
  block that it can't read. The store's files are only reached through the folder that was opened, even
  if it has since been moved.

### Checked on every call
The program panics if one of these checks fails.
- The search for cycles uses a library to rank the parts and to pick out a ring. It checks that no
  component ranks above its assembly, and that each link of the ring is in effect on the day.
- The pieces in a vehicle's list of unknown parts have to add up to the proved count, so the list is
  empty just when the total is complete.

The checksums of the manifest and of each block are checked as they're read, and a bad one is an error.

### Only tested
The proofs don't reach from end to end. The steps between them are only tested.
- **Reading the input.** Tests show that the parts, substance, dates, quantities, amounts, limit and
  `--partial` that are used are those that were typed or loaded. They also show which headings, cells
  and names are refused, and which names mean one substance.
- **Storing it.** Tests show that each change is applied to the right parts, is synced and reads back,
  and that commands get their turns in order. They also show that no data is lost to `compact`, to
  merging files, to a crash or to commands that run at the same time.
- **Finding it.** Tests show that a report or a check with no names has every vehicle, and that the
  planner finds all of their parts and links, and the right saved levels.
- **Printing it.** Tests check the numbers, the order of the lines and the rest of the text, including
  the verdict's counts and its list of vehicles.

`stet prove` checks the proofs, and `stet test --scripts` runs the tests, which are of five kinds.
- **Random changes and queries are compared with a model** that follows every path. The comparison
  (src/comparison.tests) covers the stored rows and indexes, each refusal and its reason, whether anything
  changed, both plans, saved levels, the heaviest paths, and which parts are unknown and why. It also
  shows that valid changes and queries get an answer, and not a panic.
- **Other random tests each check one rule.** A change alters no total on another day, and a partial
  declaration alters no other substance's. Equal periods are joined, and a day finds just its own rows
  in an index. A row of declarations is refused just when it clashes with an earlier one, and a file is
  refused if it would lose dates or hide rows behind a ditto mark. A partial load matches the model in
  any order. A command waits for just those that came earlier, and a reader only for writers. A limit
  adds just the verdict and exit code that a reader of the report would reach. Each milligram counts
  once, whichever spelling is typed.
- **Simulations add faults.** A change is whole or absent after a kill, a power cut or a failing disk.
  Commands at the same time act as if they took turns, and an interrupted query carries on from its saved
  levels. A damaged, missing or unreadable file gives an error or the right answer, and the error names
  `compact` just when that's the cure.
- **Examples check the rest.** Those in src/commands run the whole command, with a file for each subject.
  They cover the command line, names, today's date, the CSV files, the printed text, two spellings for one
  part, and stores that older builds wrote. Others cover the order of paths that tie, and a store that's
  replaced while in use.
- **The scripts in test/ run the built program at full size.** They try a million links, a chain of
  100,000 assemblies, 50,000 vehicles that share their parts, 200,000 parts with dated declarations, and
  partial loads with many dates. They also try changes beside loops of queries, a killed command and a
  copy under `flock`.
