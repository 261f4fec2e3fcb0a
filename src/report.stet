// The text that the commands print.
import ./catalog { Links, Part }
import ./dates { Day }
import ./declarations { Amounts }
import ./explain { Reason }
import ./histories { History }
import ./query { Answer, VehicleTotal, Work }
import ./verdicts { Verdict }

// `spelling` is the substance's name as it was typed.
pub fn of_answer(spelling: Str, day: Day, answer: Answer) -> Text {
  claim every total in answer.totals { result.contains(headline(total)) }

  var text = "{spelling} on {dates.day_text(day)}\n"
  if not answer.is_substance_present {
    text.add("note: no part is declared to contain {spelling}, so check its spelling\n")
  }

  if answer.totals.is_empty() { text.add("there are no vehicles on this date\n") }
  for total in answer.totals { add_total(edit text, total) }
  text
}

fn headline(total: VehicleTotal) -> Text {
  // Whatever a vehicle is named, it's called complete just when it has no unknown piece.
  claim result.ends_with(", complete\n") == (total.unknown_pieces.value() == 0)
  claim result.ends_with(", INCOMPLETE\n") == (total.unknown_pieces.value() > 0)

  if total.is_complete() {
    "{total.vehicle}: {total.milligrams} mg, complete\n"
  } else {
    "{total.vehicle}: at least {total.milligrams} mg, INCOMPLETE\n"
  }
}

fn add_total(edit text: Text, total: VehicleTotal) {
  claim appears_at(text, headline(total), (old text).size) and text.starts_with(old text)

  text.add(headline(total))
  for path in total.paths {
    text.add("  {path.milligrams} mg: {total.vehicle}")
    for step in path.steps { text.add(" > {step.quantity} x {step.part}") }
    text.add("\n")
  }

  for unknown in total.unknown_parts {
    text.add("  {wording(unknown.reason)}: {unknown.pieces} x {unknown.part}\n")
  }
}

table wording(reason: Reason) -> Str {
  :undeclared       => "undeclared"
  :no_parts_list    => "no parts list on this date"
  :other_dates      => "no declaration on this date"
  :other_substances => "not declared for this substance"
}

pub fn of_verdict(verdict: Verdict) -> Text {
  checked = verdict.cleared_count + verdict.not_cleared.size
  var text = "limit {verdict.limit} mg: {verdict.cleared_count} of {checked} cleared\n"
  for vehicle in verdict.not_cleared { text.add("  not cleared: {vehicle}\n") }
  text
}

pub fn of_work(work: Work) -> Text {
  parts = work.evaluated.with_noun("part", "parts")
  levels = work.levels.with_noun("level", "levels")
  "plan: worked {work.direction.name}, evaluated {parts} in {levels}, and reused {work.reused}\n"
}

// Describes what's stored about a part, for all dates.
pub fn of_part(name: Str, part: Part, users: Links) -> Text {
  var text = ""
  match part {
    :undeclared => text.add("{name}: undeclared\n")
    :declared(history) => {
      text.add("{name}: declared\n")
      add_history(edit text, history)
    }
    :assembly(components) => {
      text.add("{name}: assembly\n")
      add_links(edit text, "uses", components)
    }
  }

  add_links(edit text, "used by", users)
  text
}

fn add_history(edit text: Text, history: History) {
  if history.undated() is some(amounts) {
    add_amounts(edit text, "  ", amounts)
    return
  }

  for span in history.spans {
    text.add("  {span.value.kind.name} {span.period.describe()}:\n")
    add_amounts(edit text, "    ", span.value.amounts)
  }
}

fn add_amounts(edit text: Text, indent: Str, amounts: Amounts) {
  for entry in amounts.entry_list().sorted_by(each => each.key[..]) {
    text.add("{indent}contains {entry.value} mg of {entry.key}\n")
  }
}

fn add_links(edit text: Text, label: Str, links: Links) {
  for entry in links.entry_list().sorted_by(each => each.key[..]) {
    for span in entry.value.spans {
      text.add("  {label} {entry.key} x{span.value} {span.period.describe()}\n")
    }
  }
}
