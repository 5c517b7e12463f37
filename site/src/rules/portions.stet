// Cuts the minutes that a ranking counts into portions, which can then be grouped in any way.
import ./period { Period }
import ./ranking { Scope, knock_on_in, listed_minutes, own_in }
import ./shares { is_nearest, owed_to }
import ./week { Leg, Week, original_delay }

// Minutes that started on one flight and fell on the departure of the same or a later one. Both are
// given as positions in the week. The minutes were all lost at the gate, or all en route.
pub data Portion { origin: Size, fell_on: Size, is_en_route: Bool, minutes: Int }

pub fn Portion.is_own(self) -> Bool { @origin == @fell_on }

pub fn portions_in(week: Week, period: Period, scope: Scope) -> List<Portion> {
  claim every portion in result { is_exact(portion, week.legs, period, scope) }
  claim result.all_distinct(it => (it.origin, it.fell_on, it.is_en_route))
  claim result.sum(own_minutes) == own_in(week.legs, period)
  claim result.sum(knock_on_minutes) == knock_on_in(week.legs, week.legs, period, scope)

  var portions = List<Portion>()
  for at, leg in week.legs {
    invariant every done in portions {
      done.fell_on < at and is_exact(done, week.legs, period, scope)
    }

    invariant portions.all_distinct(it => (it.origin, it.fell_on, it.is_en_route))
    invariant portions.sum(own_minutes) == own_in(week.legs[..at], period)
    invariant portions.sum(knock_on_minutes)
      == knock_on_in(week.legs[..at], week.legs, period, scope)

    if period.has(leg.flight) {
      add(edit portions, Portion {
        origin: at,
        fell_on: at,
        is_en_route: false,
        minutes: leg.split.new,
      })
    }

    for next, share in leg.shares {
      invariant every done in portions { is_exact(done, week.legs, period, scope) }
      invariant every done in portions {
        done.fell_on < at
          or (done.fell_on == at
            and (done.origin == at or leg.shares[..next].any(it => it.origin == done.origin)))
      }

      invariant portions.all_distinct(it => (it.origin, it.fell_on, it.is_en_route))
      invariant portions.sum(own_minutes) == own_in(week.legs[..at + 1], period)
      invariant portions.sum(knock_on_minutes)
        == knock_on_in(week.legs[..at], week.legs, period, scope)
          + if scope == :started or period.has(leg.flight) {
            listed_minutes(leg.shares[..next], week.legs, period, scope)
          } else {
            0
          }

      origin = week.legs[share.origin]
      if not period.has(if scope == :started { origin.flight } else { leg.flight }) { continue }
      at_gate = Portion {
        origin: share.origin,
        fell_on: at,
        is_en_route: false,
        minutes: gate_part(share.minutes, origin),
      }

      add(edit portions, at_gate)
      add(edit portions, Portion {
        ..at_gate,
        is_en_route: true,
        minutes: share.minutes - at_gate.minutes,
      })
    }
  }

  portions
}

fn add(edit portions: List<Portion>, portion: Portion) {
  if portion.minutes > 0 { portions.push(portion) }
}

// How much of a later flight's share started at its origin's gate, to the nearest minute.
fn gate_part(share: Int, origin: Leg) -> Int {
  proved require 0 < share <= original_delay(origin)
  claim is_nearest(result, share, origin.split.new, original_delay(origin))
  claim 0 <= result <= min(share, origin.split.new)

  lost = origin.split.new + origin.flight.lost_en_route()
  (share * origin.split.new + lost / 2) / lost
}

pub spec fn own_minutes(portion: Portion) -> Int {
  if portion.origin == portion.fell_on { portion.minutes } else { 0 }
}

pub spec fn knock_on_minutes(portion: Portion) -> Int { portion.minutes - own_minutes(portion) }

// A portion is one that the ranking counts. It's either a flight's new minutes, or one of the two
// parts of a share.
pub spec fn is_exact(portion: Portion, legs: [Leg], period: Period, scope: Scope) -> Bool {
  origin = legs.get(portion.origin) else return false
  leg = legs.get(portion.fell_on) else return false
  share = owed_to(portion.origin, leg.shares)
  at_gate = if portion.is_en_route { share - portion.minutes } else { portion.minutes }
  has_its_minutes = if portion.origin == portion.fell_on {
    not portion.is_en_route and portion.minutes == leg.split.new
  } else {
    leg.shares.any(it => it.origin == portion.origin)
      and 0 <= at_gate <= origin.split.new
      and is_nearest(at_gate, share, origin.split.new, original_delay(origin))
  }

  is_counted = if scope == :started { period.has(origin.flight) } else { period.has(leg.flight) }
  portion.minutes > 0 and is_counted and has_its_minutes
}
