// Keeps track of whose minutes a delay is made of, as it's passed from flight to flight.

// `origin` is the position in the week of the flight on which these minutes were first lost.
pub data Share { origin: Size, minutes: Int } where minutes >= 0

// Shrinks the shares in proportion, to whole minutes that add up to `kept`. What one share loses by
// rounding is carried to the next, and a share that's left with nothing is dropped.
pub fn shrink(shares: [Share], kept: Int) -> List<Share> {
  require 0 < kept <= shares.sum(it => it.minutes)
  claim result.sum(it => it.minutes) == kept
  claim every part in result {
    any share in shares {
      share.origin == part.origin and 0 < part.minutes <= share.minutes
    }
  }

  whole = shares.sum(it => it.minutes)
  var parts = List<Share>(), carry = 0
  for at, share in shares {
    invariant 0 <= carry < whole
    invariant parts.sum(it => it.minutes) * whole + carry
      == kept * shares[..at].sum(it => it.minutes)

    due = kept * share.minutes + carry
    if due >= whole {
      parts.push(Share { origin: share.origin, minutes: due / whole })
    }

    carry = due % whole
  }

  parts
}
