# Reviews

## 2027-01-07, at 28dc4f5
Two bugs were found. `rollup` is the built program, and each example starts from `rollup s init`.

### Bug 1: date columns headed `From,Through` are dropped without a word, and wipe a part's history
    $ rollup s link car bolt 10
    $ rollup s declare bolt lead=3 --through 2026-06-30
    $ rollup s declare bolt lead=2 --from 2026-07-01
    $ cat d.csv
    part,substance,milligrams,From,Through
    bolt,lead,0,2028-01-01,
    $ rollup s load --declarations d.csv
    $ rollup s total lead --on 2027-01-07 --limit 0

**The right answer:** the load is refused with 2, or it takes the dates. Either way the car has 20 mg
and the check exits with 4, since the file says that the bolt is free of lead only from 2028, and a
change for some days alters no other day's total (NOTES.md, rule 9). NOTES.md does say that other
columns are ignored, but no owner would want that of these two. `From,through` is refused with 2, and
so is `From,Through` in a file of links.

**What it did:** the load printed nothing and exited with 0. Both earlier declarations were lost, and
`show bolt` gave 0 mg for all dates. The check printed `car: 0 mg, complete` and `1 of 1 cleared`, and
exited with 0. The header `part,substance,milligrams, from, through`, with spaces, does the same.

### Bug 2: a partial load takes minutes if each substance has its own date
This makes 240,000 rows, or 5.6 MB: 1,000 parts that each answer for 240 substances, newest first.

    import datetime as t
    print("part,substance,milligrams,from,through")
    for p in range(1000):
      for s in range(240):
        print(f"p{p},s{s},1,{t.date(2026,12,31)-t.timedelta(7*s)},")

**The right answer:** `load --declarations FILE --partial` takes seconds, in any order of rows. The same
rows, oldest first, load in 4.6 s, and README.md has a million links load in 4 s.

**What it did:** it took 123 s and 3.7 GB. Loading the oldest-first file a second time took 234 s, to
say that nothing needed to change. Even its first load took 2.6 GB, where the same rows with one date
take 0.2 s and 82 MB. Random dates are slow too: 100 parts took 1.1 s with 120 substances, and 8.3 s
with 240. With 30 substances for each part, 600,000 rows took 6.5 s.

### For the owner to decide
Each of these follows README.md or NOTES.md, but could hurt.
- **A supplier's other name for a substance counts as 0 mg, with no note.** With `bolt lead=3` and
  `weight Pb=5000`, a car of ten bolts and a weight is `30 mg, complete`, and `--limit 30` exits with 0.
  So it is with an invisible soft hyphen inside `lead`. The note about spelling only appears if no part
  at all has the substance. Should there be a list of allowed names, or a way to see those in the store?
- **Date columns with other names,** such as `valid from,valid to`, are ignored as in bug 1, with the
  same loss. Should a file of declarations with no dates and some unknown columns be refused?
- **A CSV file that's cut short can load.** `bolt,lead,3000` cut to `bolt,lead,3`, with no line ending,
  stores 3 mg and exits with 0. Should a last line with no ending get a warning?
- **A vehicle whose parts list has run out is left out of a check of all vehicles,** which then exits
  with 0 and doesn't mention it. Should the verdict name such vehicles?
- **A mistyped `withdraw blot` or `unlink car blot` exits with 0,** and only says on standard error that
  nothing needed to change. A script would go on with the old declaration. Should it exit with 1?
- **Even `total` deletes a user's file in the store's folder** if it's named like `run-20270107`. It
  also deleted `.partial-tree-of-site`, which NOTES.md doesn't allow for. A subfolder named `run-5`
  makes every change exit with 3 once the store reaches that number.

### What else was tried, with no bug found
- 300 random stores against a separate model that follows every path: 21,000 changes and 84,000 totals,
  with dates, partial declarations, spellings, odd names, amounts of 2^63 - 1, both plans, saved levels
  and limits. Every total, path, missing part, refusal, verdict and exit code agreed.
- About 40 odd CSV files: byte order marks, line endings, quotes, short and long rows, forms of numbers
  and dates, and pipes. About 35 odd command lines, most of them trying to get a 0 out of `--limit`.
- The store: each file cut at every length, a lost manifest, symbolic and hard links, one store inside
  another, loads that were killed, 60 callers at once, and a full or closed output.
- Size: 300,000 vehicles that share two parts, ten years of daily links and declarations, 1,000 levels
  of the largest quantity, 100,000 substances in one part, and parts that swap places on 50 dates.
  No command took over 3 s.
