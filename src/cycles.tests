fn link(assembly: Str, component: Str, first: Day, last: Day) -> Link {
  Link { assembly, component, period: Period { first, last } }
}

test "a part that uses itself is a cycle" {
  expect find([link("a", "a", 3, 9)]) == Cycle { day: 3, parts: ["a"] }
}

test "a ring is a cycle only if all of its links share a day" {
  expect find([link("a", "b", 0, 4), link("b", "a", 5, 9)]) is none
  expect find([link("a", "b", 0, 5), link("b", "a", 5, 9)]) == Cycle { day: 5, parts: ["a", "b"] }
  expect find([link("a", "b", 0, 5), link("b", "c", 3, 9), link("c", "a", 6, 9)]) is none
}

test "the check of a cycle wants each link, on the cycle's day" {
  links = [link("a", "b", 0, 5), link("b", "c", 0, 5), link("c", "a", 5, 9)]
  expect is_real(Cycle { day: 5, parts: ["b", "c", "a"] }, links)
  expect not is_real(Cycle { day: 4, parts: ["a", "b", "c"] }, links)
  expect not is_real(Cycle { day: 5, parts: ["c", "b", "a"] }, links)
  expect not is_real(Cycle { day: 5, parts: ["a", "b"] }, links)
  expect not is_real(Cycle { day: 5, parts: [] }, links)
}

type Small = Int where 0 <= it < 5

fn reaches(links: [Link], day: Day, from: Str, to: Str, steps: Int) -> Bool {
  steps > 0 and links.any(each => {
    each.assembly == from
      and each.period.has(day)
      and (each.component == to or reaches(links, day, each.component, to, steps - 1))
  })
}

test "finds the first day on which a part reaches itself" (
  drawn: List<(Small, Small, Small, Small)>,
) {
  links = drawn.map(((a, b, x, y)) => link("{a}", "{b}", min(x, y), max(x, y)))
  days: List<Day> = [0, 1, 2, 3, 4]
  expected = days.first_where(day => {
    links.any(each => reaches(links, day, each.assembly, each.assembly, 5))
  })

  cycle = find(links)
  expect cycle?.day == expected
  if cycle is some(found) {
    for at, part in found.parts {
      expect reaches(links, found.day, part, found.parts[(at + 1) % found.parts.size], 1)
    }
  }
}
