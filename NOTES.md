# Notes

## Open questions about the spec
- **Is a declaration complete, and does it hold on every date?** We assume both. A substance that a
  declaration leaves out counts as 0 mg, and a new declaration changes the totals of past dates too.
- **Can a part be both declared and an assembly,** say bought one year and built the next? We assume
  not, since the spec declares only basic parts. The second of the two is refused.
- **Does "contain itself" mean on one date?** We assume so. A may use B in one year and B use A in
  the next, since no vehicle on any date then contains itself.
- **What is a vehicle?** We assume any assembly that has components on the date asked about, and that
  no other assembly uses on that date. Any other part can be asked about by name.

## Rules that must always hold
1. A total is the exact sum, in whole milligrams, over every path that's in effect on the date, with
   the quantities multiplied along each.
2. An undeclared part is never counted as clean. Every assembly above it is incomplete, and the
   answer names it.
3. No assembly contains itself on any date. A link that would make one do so is refused, and a link
   that wouldn't is never refused for that reason.
4. The answer is the same whether the planner works down or up, and whether or not levels were saved.
   A saved level is never used after the data has changed.
5. A change is stored whole or not at all, and once it's acknowledged it survives a crash.
6. A damaged file gives an error, and never a wrong answer.

## Other rules
