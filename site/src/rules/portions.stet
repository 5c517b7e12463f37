// Cuts the minutes that a ranking counts into portions, which can then be grouped in any way.
import ./period { Period }
import ./ranking { Scope }
import ./week { Leg, Week }

// Minutes that started on one flight and fell on the departure of the same or a later one. Both are
// given as positions in the week. The minutes were all lost at the gate, or all en route.
pub data Portion { origin: Size, fell_on: Size, is_en_route: Bool, minutes: Int }

pub fn Portion.is_own(self) -> Bool { @origin == @fell_on }

pub fn portions_in(week: Week, period: Period, scope: Scope) -> List<Portion> {
  var portions = List<Portion>()
  for at, leg in week.legs {
    if period.has(leg.flight) {
      add(edit portions, Portion {
        origin: at,
        fell_on: at,
        is_en_route: false,
        minutes: leg.split.new,
      })
    }

    for share in leg.shares {
      origin = week.legs[share.origin]
      if not period.has(if scope == :started { origin.flight } else { leg.flight }) { continue }
      at_gate = Portion {
        origin: share.origin,
        fell_on: at,
        is_en_route: false,
        minutes: gate_part(share.minutes, origin),
      }

      add(edit portions, at_gate)
      add(edit portions, Portion {
        ..at_gate,
        is_en_route: true,
        minutes: share.minutes - at_gate.minutes,
      })
    }
  }

  portions
}

fn add(edit portions: List<Portion>, portion: Portion) {
  if portion.minutes > 0 { portions.push(portion) }
}

// How much of a later flight's share started at its origin's gate, to the nearest minute.
fn gate_part(share: Int, origin: Leg) -> Int {
  lost = origin.split.new + origin.flight.lost_en_route()
  (share * origin.split.new + lost / 2) / lost
}
