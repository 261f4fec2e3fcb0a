// The text that the commands print.
import ./catalog { Links, Part }

// Describes what's stored about a part, for all dates.
pub fn of_part(name: Str, part: Part, users: Links) -> Text {
  var text = ""
  match part {
    :undeclared => text.add("{name}: undeclared\n")
    :declared(declaration) => {
      text.add("{name}: declared\n")
      for entry in declaration.entry_list().sorted_by(each => each.key[..]) {
        text.add("  contains {entry.value} mg of {entry.key}\n")
      }
    }
    :assembly(components) => {
      text.add("{name}: assembly\n")
      add_links(edit text, "uses", components)
    }
  }

  add_links(edit text, "used by", users)
  text
}

fn add_links(edit text: Text, label: Str, links: Links) {
  for entry in links.entry_list().sorted_by(each => each.key[..]) {
    for span in entry.value.spans {
      text.add("  {label} {entry.key} x{span.quantity} {span.period.describe()}\n")
    }
  }
}
