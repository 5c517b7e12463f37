// The flights that one flight's delay came down through, and those that it was passed on to.
import ./week { Week }

pub type Kin = stranger | ancestor | chosen | descendant

// Returns how each leg of the week is related to the chosen one.
pub fn kin_of(week: Week, chosen: Size) -> List<Kin> {
  require chosen < week.legs.size
  claim result.size == week.legs.size
  claim every at in 0..result.size { (result[at] == :chosen) == (at == chosen) }
  claim every at in 0..result.size { (result[at] == :ancestor) == descends(week, chosen, at) }
  claim every at in 0..result.size { (result[at] == :descendant) == descends(week, at, chosen) }

  // The ranking is made of the shares, so these keep it in step with what's lit.
  claim every share in week.legs[chosen].shares { result[share.origin] == :ancestor }
  claim every at, leg in week.legs {
    every share in leg.shares { share.origin != chosen or result[at] == :descendant }
  }

  prove every at in 0..week.legs.size {
    every share in week.legs[at].shares { descends(week, at, share.origin) }
  } by {
    origins_are_ancestors(week, at)
  }

  List.filled_by(week.legs.size, at => {
    if at == chosen { return Kin.chosen }
    if is_below(week, chosen, at) { return Kin.ancestor }
    if is_below(week, at, chosen) { Kin.descendant } else { Kin.stranger }
  })
}

fn is_below(week: Week, child: Size, elder: Size) -> Bool {
  require child < week.legs.size
  claim result == descends(week, child, elder)

  var at = child
  while at > elder {
    at = week.legs[at].parent() else return false
    if at == elder { return true }
  }

  false
}

pub spec fn descends(week: Week, child: Size, elder: Size) -> Bool {
  require child < week.legs.size
  decreases child
  claim if result { elder < child }

  source = week.legs[child].split.source else return false
  source.leg == elder or descends(week, source.leg, elder)
}

pub proof fn origins_are_ancestors(week: Week, at: Size) {
  require at < week.legs.size
  decreases at
  claim every share in week.legs[at].shares { descends(week, at, share.origin) }

  if week.legs[at].split.source is some(source) { origins_are_ancestors(week, source.leg) }
}
