// A few days, so that periods often touch and overlap, and both ends of the calendar.
pub const days: List<Day> = [first_day, first_day + 1, 0, 1, 2, 3, 4, last_day - 1, last_day]

pub type Choice = Int where 0 <= it < 9

pub fn period_of(ends: (Choice, Choice)) -> Period {
  Period { first: days[min(ends.0, ends.1)], last: days[max(ends.0, ends.1)] }
}

test "the calendar's ends are those of a Date" {
  expect day_text(first_day) == "0000-01-01" and day_text(last_day) == "9999-12-31"
}

test "a period can be one day long, but no shorter" {
  day = time.Date.parse("2027-03-01")
  expect Period.between(day, day)?.describe() == "from 2027-03-01 through 2027-03-01"
  expect Period.between(day, time.Date.parse("2027-02-28")) is none
  expect Period.between(none, none)?.describe() == "always"
}

test "subtracting leaves the days that no hole covers" (
  kept: List<(Choice, Choice)>,
  removed: List<(Choice, Choice)>,
) {
  (periods, holes) = (kept.map(period_of), removed.map(period_of))
  rest = subtract(periods, holes)
  for day in days + [-5, 5] {
    is_left = periods.any(period => period.has(day)) and not holes.any(hole => hole.has(day))
    expect rest.any(period => period.has(day)) == is_left
  }

  for at in 1..rest.size { expect rest[at - 1].last + 1 < rest[at].first }
}
