# Reviews

## 2027-01-07, at 28dc4f5
Two bugs were found. `rollup` is the built program, and each example starts from `rollup s init`.

### Bug 1: date columns headed `From,Through` are dropped without a word, and wipe a part's history
    $ rollup s link car bolt 10
    $ rollup s declare bolt lead=3 --through 2026-06-30
    $ rollup s declare bolt lead=2 --from 2026-07-01
    $ cat d.csv
    part,substance,milligrams,From,Through
    bolt,lead,0,2028-01-01,
    $ rollup s load --declarations d.csv
    $ rollup s total lead --on 2027-01-07 --limit 0

**The right answer:** the load is refused with 2, or it takes the dates. Either way the car has 20 mg
and the check exits with 4, since the file says that the bolt is free of lead only from 2028, and a
change for some days alters no other day's total (NOTES.md, rule 9). NOTES.md does say that other
columns are ignored, but no owner would want that of these two. `From,through` is refused with 2, and
so is `From,Through` in a file of links.

**What it did:** the load printed nothing and exited with 0. Both earlier declarations were lost, and
`show bolt` gave 0 mg for all dates. The check printed `car: 0 mg, complete` and `1 of 1 cleared`, and
exited with 0. The header `part,substance,milligrams, from, through`, with spaces, does the same.

### Bug 2: a partial load takes minutes if each substance has its own date
This makes 240,000 rows, or 5.6 MB: 1,000 parts that each answer for 240 substances, newest first.

    import datetime as t
    print("part,substance,milligrams,from,through")
    for p in range(1000):
      for s in range(240):
        print(f"p{p},s{s},1,{t.date(2026,12,31)-t.timedelta(7*s)},")

**The right answer:** `load --declarations FILE --partial` takes seconds, in any order of rows. The same
rows, oldest first, load in 4.6 s, and README.md has a million links load in 4 s.

**What it did:** it took 123 s and 3.7 GB. Loading the oldest-first file a second time took 234 s, to
say that nothing needed to change. Even its first load took 2.6 GB, where the same rows with one date
take 0.2 s and 82 MB. Random dates are slow too: 100 parts took 1.1 s with 120 substances, and 8.3 s
with 240. With 30 substances for each part, 600,000 rows took 6.5 s.

### For the owner to decide
Each of these follows README.md or NOTES.md, but could hurt.
- **A supplier's other name for a substance counts as 0 mg, with no note.** With `bolt lead=3` and
  `weight Pb=5000`, a car of ten bolts and a weight is `30 mg, complete`, and `--limit 30` exits with 0.
  So it is with an invisible soft hyphen inside `lead`. The note about spelling only appears if no part
  at all has the substance. Should there be a list of allowed names, or a way to see those in the store?
- **Date columns with other names,** such as `valid from,valid to`, are ignored as in bug 1, with the
  same loss. Should a file of declarations with no dates and some unknown columns be refused?
- **A CSV file that's cut short can load.** `bolt,lead,3000` cut to `bolt,lead,3`, with no line ending,
  stores 3 mg and exits with 0. Should a last line with no ending get a warning?
- **A vehicle whose parts list has run out is left out of a check of all vehicles,** which then exits
  with 0 and doesn't mention it. Should the verdict name such vehicles?
- **A mistyped `withdraw blot` or `unlink car blot` exits with 0,** and only says on standard error that
  nothing needed to change. A script would go on with the old declaration. Should it exit with 1?
- **Even `total` deletes a user's file in the store's folder** if it's named like `run-20270107`. It
  also deleted `.partial-tree-of-site`, which NOTES.md doesn't allow for. A subfolder named `run-5`
  makes every change exit with 3 once the store reaches that number.

### What else was tried, with no bug found
- 300 random stores against a separate model that follows every path: 21,000 changes and 84,000 totals,
  with dates, partial declarations, spellings, odd names, amounts of 2^63 - 1, both plans, saved levels
  and limits. Every total, path, missing part, refusal, verdict and exit code agreed.
- About 40 odd CSV files: byte order marks, line endings, quotes, short and long rows, forms of numbers
  and dates, and pipes. About 35 odd command lines, most of them trying to get a 0 out of `--limit`.
- The store: each file cut at every length, a lost manifest, symbolic and hard links, one store inside
  another, loads that were killed, 60 callers at once, and a full or closed output.
- Size: 300,000 vehicles that share two parts, ten years of daily links and declarations, 1,000 levels
  of the largest quantity, 100,000 substances in one part, and parts that swap places on 50 dates.
  No command took over 3 s.

## 2027-01-07, at 92972a7
A second review of the same code, which looked where the first didn't. It found three more bugs. Bugs 1
and 2 are still open. As above, each example starts from `rollup s init`.

### Bug 3: a change never gets its turn while `--no-save` queries overlap
Load a car that uses the 100,000 parts `p0`, `p1`, …, each declared with `zinc=1`. By itself, a total
then takes 0.2 s, and a `declare` 0.005 s.

    $ for i in 1 2 3 4; do
    >   bash -c 'while [ $SECONDS -lt 150 ]; do rollup s total zinc --no-save >/dev/null; done' &
    > done
    $ sleep 2; rollup s declare p0 lead=5000 &
    $ sleep 60; rollup s total lead --no-save --limit 0

**The right answer:** "Commands on one store wait their turn" (NOTES.md). So the `declare` waits for the
queries that are under way, which takes under a second, and the check a minute later exits with 4.
Running queries side by side is what `--no-save` is for.

**What it did:** the `declare` took 148 s, and got in only once all four loops had ended. Every query
that started after it went ahead of it, so the check cleared the car and exited with 0. With loops of
40 s on another store, it took 38.5 s. While it waits, it advises ending the run that has the lock, and
speaks of WASI and a `.saving~` file.

### Bug 4: a name that ends with some invisible characters is stored, and its lead isn't counted
The second `lead` ends with U+FE0F, a variation selector, which prints as nothing.

    $ rollup s link car bolt 10
    $ rollup s link car weight 1
    $ rollup s declare bolt lead=3
    $ rollup s declare weight $'lead\xef\xb8\x8f=5000'
    $ rollup s total lead --limit 30

**The right answer:** that `declare` is refused with 2, and the weight stays undeclared. No name can
"start or end with a space of any kind or another invisible character" (NOTES.md), and U+200B, U+00AD,
U+2060 and U+FEFF are refused there.

**What it did:** it stored the name, and `show weight` seems to say `contains 5000 mg of lead`. The check
printed `car: 30 mg, complete` with no note, and exited with 0. A CSV file does the same. U+034F, U+115F,
U+1160, U+17B4, U+180B, U+2800, U+3164, U+FE0E, U+FFA0 and U+E0100 are accepted too.

### Bug 5: two fleets that each total in 0.2 s take two minutes together
In one, many vehicles share a platform that has one undeclared part. In the other, one vehicle's
assemblies share a kit of undeclared parts. This needs both shapes at a large size, so it's the least
likely of the three. It has 120,000 links.

    print("assembly,component,quantity,from,through")
    for i in range(20000):
      print(f"v{i},platform,1,,\nplatform,a{i},1,,\na{i},bolt,1,,")
      print(f"new,b{i},1,,\nb{i},kit,1,,\nkit,u{i},1,,")

**The right answer:** after `load --links`, `total lead` takes under a second. The fleets have no part in
common, and README.md says that a large fleet doesn't repeat the work on what it shares.

**What it did:** it took 128 s to print 1.8 MB, and 29 s at half the size. In the same store,
`total lead new` took 0.1 s, and naming all of the other 20,000 vehicles took 0.2 s.

### For the owner to decide
- **Ditto marks in an ignored column drop rows without a word.** The rows `car,nut,10,,,"` and
  `car,weight,1,,,"` are one row in CSV, with a note of two lines. The load exits with 0, and the car has
  no weight. In a file of declarations, the lost substance counts as 0 mg, and `--limit 0` cleared the
  car. Should a cell that spans lines get a warning?
- **A report of many missing declarations takes seven times its size in memory.** 3,000 vehicles that
  share 5,000 undeclared parts, as when only the links have been loaded, print 585 MB and take 4.3 GB,
  even with `--paths 0 --limit 5`. Should there be a way to shorten those lists?
- **A link with thousands of separate periods loads slowly.** A million rows, for 274 links whose
  quantity changes daily for ten years, took 20 s, and 60 s to load again. Weekly changes took 5 s and
  10 s. Is such data expected?
- **One caller's umask decides who can read the store.** After a `declare` under `umask 077`, a store
  whose files were all 0644 has a file of data that's 0600. Should new files take the manifest's mode?
  What another user then sees wasn't tried.

### What else was tried, with no bug found
- 150 random stores that were written by the builds of 6d8188c, 03a3f51 and 8c69c4c, and then changed by
  this one. They had saved levels, two spellings in a declaration, and names that are now refused. All
  7,566 totals matched a separate model, in both directions.
- About 1,500 runs of `load`, `total`, `compact` and `init`, each with one system call on a file made to
  fail or to kill the program. A load was whole or absent, and whole if it exited with 0. No total was
  wrong. Exit codes held with standard error full or closed, and a total answered under `ulimit -f 0`.
- Every white space character between a substance's words, with both plans. About 40 odd CSV files,
  such as those with lone CRs, stray quotes, `#` or a repeated header, and 40 odd command lines.
- Size: 624,000 random links in six levels with 1% of the basic parts undeclared, the same with 1,000
  pairs that swap places, `--paths 100000`, and 960,000 rows of quarterly declarations. None took 3 s.
