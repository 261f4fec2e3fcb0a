# Notes

## Open questions about the spec
None.

## Rules that must always hold
1. A total is the exact sum, in whole milligrams, over every path that's in effect on the date, with
   the quantities multiplied along each.
2. A part whose amount is unknown on the date is never counted as clean. Every assembly above it is
   incomplete, and the answer names it. So no limit clears such an assembly, or the part itself.
3. No assembly contains itself on any date. A link that would make one do so is refused, and a link
   that wouldn't is never refused for that reason.
4. The answer is the same whether the planner works down or up, and whether or not levels were saved.
   A saved level is never used after the data has changed.
5. A change is stored whole or not at all, and once it's acknowledged it survives a crash.
6. A damaged file gives an error, and never a wrong answer.
7. A total counts every declared milligram of the substance exactly once, however it was spelled.
8. Apart from the name that it repeats, the answer is the same for every spelling that's typed, in
   older stores too.
9. A change for some days alters no total on any other day. A partial declaration alters no other
   substance's total, nor whether it's complete.
10. A part's amount counts as known only if that day's declaration is whole or names the substance,
    for either plan, with or without saved levels.
11. With `--limit`, the command exits with 0 only if the printed verdict clears every vehicle in the
    report.
12. A limit changes nothing in the report above the verdict.
13. A load that's refused stores nothing, from either file.
14. Queries can't keep a change waiting without end, and commands on one store act as if they took turns.
15. The order of a file's rows changes no total.

## Other rules
- `declare` and `withdraw` change just their days, and `withdraw` removes both kinds of declaration. A
  part that has none left on any date is undeclared again.
- A whole declaration replaces everything on its days, and what it leaves out counts as 0 mg. Those in
  an older store are whole, for all dates.
- A partial declaration replaces every spelling of the substances that it names, and keeps the others.
  A day that had a whole declaration stays whole. On any other, only what's been named is known.
- A declaration's periods are joined if they touch, and have the same kind, spellings and amounts. A
  substance that's named at 0 mg is kept and shown, so it differs from one that's left out.
- A part is never both declared, in either kind, and an assembly, even in different years. The second
  of the two is refused.
- A cycle is judged on one date. So A may use B in one year, and B use A in the next.
- A vehicle is an assembly that has components on the date, and that no other uses on it. One whose
  parts list has run out is left out of the report on all vehicles. Any part can be asked about by name.
- An assembly with no components on a date counts as undeclared on it, and is listed as having "no
  parts list on this date". One that loses its last link is an undeclared part again.
- A part exists while it has a declaration or a link. Asking about any other name is an error.
- Part names are compared exactly, including their case. No name can be empty, have a control character
  such as a tab, or start or end with a space of any kind or another invisible character. Those are
  U+2800, and Unicode's format and default ignorable characters, so an emoji or an ideograph can't end a
  name with its variation selector. If an older store has a name with such an end, it can still be shown,
  totaled, unlinked and withdrawn. That takes `unlink`, since a file with the name in any row is refused.
- `lead` with a no-break space at an end is `lead`. Such a name can be typed in a query, and an older
  store may have one. A character with no width isn't white space, so it makes another substance.
- Declaring a part again with only a spelling changed stores the new spelling.
- Where an older store has two spellings of a substance in one declaration, their amounts add up, and
  make one path. Levels that were saved for a single spelling are never used.
- A total for a substance that no part has more than 0 mg of, on any date and under any spelling, comes
  with a note, as it may be a typo. The heading and the note repeat the name as it was typed.
- One quantity or declared amount can be up to 2^63 - 1. Totals have no limit.
- A later `link` replaces the quantity on its days, and doesn't add to it. Its period is joined
  to any that touch it and have the same quantity.
- In a CSV file, two rows for the same link on the same day are refused, and so are two for the same
  part and substance on the same day. Every column has to be there once, and other columns are ignored.
  A file of declarations may leave out `from` and `through` together, and is then for all dates. It can
  then have no other column, not even one with no heading, as a comma at the end of each line makes.
- A cell that spans lines and starts with a comma or a line break is refused as a ditto mark, even if
  it's a heading, or a note that was meant that way.
- In a CSV file, an empty date is open, a quantity of 0 ends the link for its days, and an empty amount
  is refused. Links are applied before declarations, and cycles are judged on the result of the whole
  load.
- Without `--partial`, a part's rows with the same dates are one whole declaration, and two that share a
  day but have different dates are refused. Days that a part's rows don't cover are left alone.
  `load --partial` needs `--declarations`, and makes no difference to a file of links beside it.
- An option that's given twice is refused, so a load takes one file of each kind.
- A change that alters nothing succeeds, and says so on standard error.
- A change that exits with 3 may still have been stored whole. It's safe to run it again.
- Paths that contribute 0 mg aren't listed. Paths that tie come in an order that depends only on the
  data. Missing declarations are all listed, in one list by name, with their number of pieces in the
  vehicle. A basic part's reason is "undeclared" if it has no declaration on any date, "no declaration
  on this date" if it has one only on others, and else "not declared for this substance".
- A vehicle is cleared just when its total is complete and no more than the limit. An incomplete total
  is only a lower bound, so it's listed as "not cleared" even if it's under the limit (rule 2).
- The verdict counts and lists vehicles as the report does, so one that's named twice counts twice. A
  check of no vehicles exits with 4. The note about spelling changes no verdict.
- A limit is written like a declared amount, so `+35` and `035` are 35, and the verdict prints 35.
- `--help` or `-h` beside `--limit` is refused with 2, since it would exit with 0 and check nothing
  (rule 11).
- If the reader of the output closes its pipe, the command ends with 141, whatever the verdict.
- Levels are saved whenever the finished ones have 10,000 unsaved parts, and at the end. Any change
  discards them all, and so does `compact`. Until then they add up, for each substance and date that's
  asked about.
- An error about a damaged, missing or unreadable file names `compact` just when that file holds only
  saved levels. The exit code is still 3.
- If levels can't be saved, as on a full disk, the query warns and still answers. If that's because
  earlier levels can't be read, the warning names `compact` too.
- Commands on one store are served in the order in which they ask, which a load does once it has read
  its files. Only `show` and `total --no-save` run alongside each other. A command that's killed gives up
  its place, but one that's suspended keeps it. One that has waited for 10 s says so on standard error.
- The order is kept with locks on the store's empty file `queue`. An older store gets it from its first
  command that may write. A command that can't use that file warns and still works, but may be served
  out of turn, as may an older build or `flock`. One that may only read the file still waits for earlier
  changes, but later queries can pass it.
- If a store's folder is moved or replaced, a command that has already started stays with the old
  folder. To copy the files of a store that's in use, hold its lock, as `flock STORE cp …` does.
- `init` keeps the data of an existing store, and refuses a folder that has other files in it. A file
  that's put there later is left alone, unless its name is `run-` and a number, like the store's own.
