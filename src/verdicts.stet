// Judges a report's totals against the amount that's allowed.
import big { Nat }
import ./query { VehicleTotal }
import ./rollup { Milligrams }

// `not_cleared` is in the report's order, with a vehicle as often as the report has it.
pub data Verdict { limit: Milligrams, cleared_count: Size, not_cleared: List<Text> }

spec fn is_known_to_be_within(total: VehicleTotal, limit: Int) -> Bool {
  total.unknown_pieces.value() == 0 and total.milligrams.value() <= limit
}

pub spec fn all_are_within(totals: [VehicleTotal], limit: Int) -> Bool {
  totals.size > 0 and every total in totals { is_known_to_be_within(total, limit) }
}

// An incomplete total is only a lower bound, so it can't show that a vehicle is within any limit.
fn is_cleared(total: VehicleTotal, limit: Milligrams) -> Bool {
  claim result == is_known_to_be_within(total, limit)

  total.is_complete() and total.milligrams.compare(Nat.from_u64(u64(limit))) <= 0
}

pub fn judge(totals: [VehicleTotal], limit: Milligrams) -> Verdict {
  claim result.limit == limit and result.cleared_count + result.not_cleared.size == totals.size
  claim result.not_cleared
    == totals.filter(total => not is_known_to_be_within(total, limit)).map(total => total.vehicle)
  claim result.passes() == all_are_within(totals, limit)

  not_cleared = totals.filter(total => not is_cleared(total, limit)).map(total => total.vehicle)
  Verdict { limit, cleared_count: totals.size - not_cleared.size, not_cleared }
}

// A check of no vehicles doesn't pass, since nothing was checked.
pub fn Verdict.passes(self) -> Bool { @cleared_count > 0 and @not_cleared.is_empty() }
