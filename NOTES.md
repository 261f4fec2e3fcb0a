# Notes

## Open questions about the spec
None.

## Rules that must always hold
1. A total is the exact sum, in whole milligrams, over every path that's in effect on the date, with
   the quantities multiplied along each.
2. A basic part's amount is known only if that day's declaration is whole or names the substance. A part
   whose amount is unknown is never counted as clean. Every assembly above it is incomplete, and the
   answer names it. So no limit clears such an assembly, or the part itself.
3. No assembly contains itself on any one date. A link that would make one do so is refused, and a link
   that wouldn't is never refused for that reason. So A may use B in one year, and B use A in the next.
4. The answer is the same whether the planner works down or up, whether or not levels were saved, and
   in whatever order a file's rows came. A saved level is never used after the data has changed.
5. A change is stored whole or not at all, so a load that's refused stores nothing from either file.
   Once a change is acknowledged, it survives a crash.
6. A damaged file gives an error, and never a wrong answer.
7. A total counts every declared milligram of the substance exactly once, however it was spelled when it
   was declared or asked for, in older stores too. Only the name that the answer repeats, which is the
   one that was typed, can differ.
8. A change for some days alters no total on any other day. A partial declaration alters no other
   substance's total, nor whether it's complete.
9. A limit only adds a verdict to the report, and the command then exits with 0 only if that printed
   verdict clears every vehicle in the report.
10. Queries can't keep a change waiting without end, and commands on one store act as if they took turns.

## Other rules
**Parts and links**
- A part exists while it has a declaration or a link, and asking about any other name is an error. One
  that loses its last declaration or its last component is undeclared again.
- A part is never both declared, in either kind, and an assembly, even in different years. The second
  of the two is refused.
- A later `link` replaces the quantity on its days, and doesn't add to it.
- Periods that touch are joined: a link's if they have the same quantity, and a declaration's if they
  have the same kind, spellings and amounts. So declaring again with only a spelling changed stores the
  new spelling, and a substance that's named at 0 mg is kept and shown.
- One quantity or declared amount can be up to 2^63 - 1. Totals have no limit.
- A change that alters nothing succeeds, and says so on standard error.

**Names**
- Part names are compared exactly, including their case.
- No name can be empty, have a control character such as a tab, or start or end with a space of any kind
  or another invisible character. Those are U+2800, and Unicode's format and default ignorable
  characters, so an emoji or an ideograph can't end a name with its variation selector.
- If an older store has a name with such an end, it can still be shown, totaled, unlinked and withdrawn.
  Ending its link takes `unlink`, since a file with the name in any row is refused.
- In a query or an older store, `lead` with a no-break space at an end is `lead`. A character with no
  width isn't white space, so it makes another substance.
- An older store's declarations are whole, for all dates. Where one has two spellings of a substance,
  their amounts add up, and make one path. Levels that were saved for a single spelling are never used.

**Loads**
- Each of a file's own columns has to be there once. Two rows for one link on the same day are refused,
  and so is an empty amount. A quantity of 0 ends the link for its days.
- A column with no heading, as a comma at the end of each line makes, is another column, so a file of
  declarations that has no date columns is refused for it.
- A cell that's refused as a ditto mark may be a heading, or a note that was meant to start that way.
- Links are applied before declarations, and cycles are judged on the result of the whole load. Days
  that a part's rows don't cover are left alone.
- `load --partial` needs `--declarations`, and makes no difference to a file of links beside it.

**Reports**
- Paths that contribute 0 mg aren't listed. Paths that tie come in an order that depends only on the
  data.
- A vehicle's unknown parts are all listed, in one list by name, whatever their reasons.
- The note about spelling comes when no part has more than 0 mg of the substance, on any date and under
  any spelling.
- The verdict counts and lists vehicles as the report does, so one that's named twice counts twice.

**The command line**
- An option that takes a value is refused if it's given twice, so a load takes one file of each kind.
  `--partial`, `--explain` and `--no-save` may be repeated, which changes nothing.
- A limit is written like a declared amount, so `+35` and `035` are 35, and the verdict prints 35.
- `--help` or `-h` beside `--limit` is refused with 2, since it would exit with 0 and check nothing
  (rule 9).
- If the reader of the output closes its pipe, the command ends with 141, whatever the verdict.
- A change that exits with 3 may still have been stored whole. It's safe to run it again.

**The store's folder**
- Levels are saved whenever the finished ones have 10,000 unsaved parts, and at the end. They add up,
  for each substance and date that's asked about, until a change or `compact` discards them all.
- If levels can't be saved, as on a full disk, the query warns and still answers. If that's because
  earlier levels can't be read, the warning names `compact`.
- A load asks for its turn once it has read its files. A command that's killed gives up its place, but
  one that's suspended keeps it. One that has waited for 10 s says so on standard error.
- An older store gets its `queue` from its first command that may write. A command that can't use that
  file warns and still works, but may be served out of turn, as may an older build or `flock`. One that
  may only read the file still waits for earlier changes, but later queries can pass it.
- If a store's folder is moved or replaced, a command that has already started stays with the old
  folder. To copy the files of a store that's in use, hold its lock, as `flock STORE cp …` does.
- `init` keeps the data of an existing store, and refuses a folder that has other files in it, apart
  from unfinished saves.
- A user's file in the store is left alone, unless it's named like one of the store's own: `run-` and a
  number, or an unfinished save such as `.partial-tree-of-site`. A change, `compact` or a total that
  saves levels deletes such a file.
