fn total_of(vehicle: Str, milligrams: Nat, unknown_pieces: u64 = 0) -> VehicleTotal {
  VehicleTotal {
    vehicle,
    milligrams,
    unknown_pieces: Nat.from_u64(unknown_pieces),
    paths: [],
    unknown_parts: [],
  }
}

test "exactly the limit is cleared, and a milligram more isn't" {
  limit: Milligrams = each(0, 35, Int.max_value())
  expect judge([total_of("car", Nat.from_u64(u64(limit)))], limit).passes()
  expect not judge([total_of("car", Nat.from_u64(u64(limit) + 1))], limit).passes()
}

test "a total beyond 64 bits isn't taken for its low bits" {
  expect not judge([total_of("ship", Nat.from_u64(1).shl(64))], Int.max_value()).passes()
}

test "no limit clears an incomplete total" (limit: Milligrams) {
  verdict = judge([total_of("car", Nat.zero(), unknown_pieces: 1)], limit)
  expect verdict == Verdict { limit, cleared_count: 0, not_cleared: ["car"] }
  expect not verdict.passes()
}

test "vehicles are counted and listed as often as they're given, in their order" {
  van = total_of("van", Nat.from_u64(36))
  bike = total_of("bike", Nat.from_u64(14))
  verdict = judge([van, bike, total_of("car", Nat.from_u64(102)), van, bike], 35)
  expect verdict == Verdict { limit: 35, cleared_count: 2, not_cleared: ["van", "car", "van"] }
  expect not verdict.passes()
}

expect not judge([], 35).passes()
