// Keeps track of whose minutes a delay is made of, as it's passed from flight to flight.

// `origin` is the position in the week of the flight on which these minutes were first lost.
pub data Share { origin: Size, minutes: Int } where minutes >= 0

// Shrinks the shares in proportion, to whole minutes that add up to `kept`. Their running total is
// rounded to the nearest minute, and each gets what it adds to that. One that adds nothing is
// dropped.
pub fn shrink(shares: [Share], kept: Int) -> List<Share> {
  proved require 0 < kept <= shares.sum(it => it.minutes)
  proved require are_oldest_first(shares)
  claim result.sum(it => it.minutes) == kept
  claim every part in result {
    any share in shares {
      share.origin == part.origin and 0 < part.minutes <= share.minutes
    }
  }

  claim are_oldest_first(result)
  claim every origin: Size {
    is_in_proportion(
      owed_to(origin, result),
      owed_to(origin, shares),
      kept,
      shares.sum(it => it.minutes),
    )
  }

  claim every newest: Size {
    is_nearest(
      owed_up_to(newest, result),
      owed_up_to(newest, shares),
      kept,
      shares.sum(it => it.minutes),
    )
  }

  whole = shares.sum(it => it.minutes)

  // Starting with half a minute in hand makes the divisions round to the nearest, and not down.
  var parts = List<Share>(), carry = whole / 2
  for at, share in shares {
    invariant 0 <= carry < whole
    invariant parts.sum(it => it.minutes) * whole + carry
      == kept * shares[..at].sum(it => it.minutes) + whole / 2
    invariant every part in parts {
      any share in shares[..at] {
        share.origin == part.origin and 0 < part.minutes <= share.minutes
      }
    }

    invariant are_oldest_first(parts)
    invariant every origin: Size {
      is_in_proportion(owed_to(origin, parts), owed_to(origin, shares[..at]), kept, whole)
    }

    invariant every newest: Size {
      is_nearest(owed_up_to(newest, parts), owed_up_to(newest, shares[..at]), kept, whole)
    }

    prove owed_to(share.origin, shares[..at]) == 0
    prove owed_to(share.origin, parts) == 0
    due = kept * share.minutes + carry
    if due >= whole {
      parts.push(Share { origin: share.origin, minutes: due / whole })
    }

    carry = due % whole
  }

  parts
}

pub spec fn owed_to(origin: Int, shares: [Share]) -> Int {
  shares.sum(share => if share.origin == origin { share.minutes } else { 0 })
}

// The minutes that started on the flight at `newest`, or on any before it.
pub spec fn owed_up_to(newest: Int, shares: [Share]) -> Int {
  shares.sum(share => if share.origin <= newest { share.minutes } else { 0 })
}

// The order is strict, so no origin has two shares.
pub spec fn are_oldest_first(shares: [Share]) -> Bool {
  every later in 0..shares.size {
    every earlier in 0..later { shares[earlier].origin < shares[later].origin }
  }
}

// Whether `part` is less than a minute from `minutes * kept / whole`, taken exactly.
pub spec fn is_in_proportion(part: Int, minutes: Int, kept: Int, whole: Int) -> Bool {
  -whole < part * whole - minutes * kept < whole
}

// Whether `part` is the whole minute that's nearest to `minutes * kept / whole`. A half goes up.
pub spec fn is_nearest(part: Int, minutes: Int, kept: Int, whole: Int) -> Bool {
  -whole < 2 * (part * whole - minutes * kept) <= whole
}
