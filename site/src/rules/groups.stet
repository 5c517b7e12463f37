// Ranks reasons or airports by the minutes of departure delay that each one caused.
import ./culprits { Blame, Culprit, blame_airports }
import ./period { Period }
import ./portions { Portion, knock_on_minutes, own_minutes, portions_in }
import ./ranking { Scope, rank }
import ./week { Week }

// One row of the ranking. `delays` counts the flights on which its minutes started.
pub data Group {
  culprit: Culprit,
  portions: List<Portion>,
  own: Int,
  knock_on: Int,
  delays: Int,
  flights_hit: Int,
}

pub fn Group.total(self) -> Int { @own + @knock_on }

// `blames` has an entry for each leg of the week.
pub fn rank_groups(portions: [Portion], blames: [Blame]) -> List<Group> {
  require every portion in portions { portion.origin < blames.size }
  claim every at in 1..result.size {
    result[at - 1].own + result[at - 1].knock_on >= result[at].own + result[at].knock_on
  }

  // Each portion is in exactly one row, which is its culprit's, and no row is empty.
  claim result.all_distinct(group => group.culprit)
  claim every portion in portions {
    any group in result { blamed_for(portion, blames) == group.culprit }
  }

  claim every group in result {
    group.portions.size > 0
      and identical(group.portions, portions.filter(it => blamed_for(it, blames) == group.culprit))
  }

  claim every group in result { is_added_up(group) }
  claim result.sum(it => it.own) == portions.sum(own_minutes)
  claim result.sum(it => it.knock_on) == portions.sum(knock_on_minutes)

  by_culprit = portions.group_by(portion => culprit_of(portion, blames))
  proof sum_by_groups(portions, it => culprit_of(it, blames), by_culprit, own_minutes)
  proof sum_by_groups(portions, it => culprit_of(it, blames), by_culprit, knock_on_minutes)

  prove every culprit, its in by_culprit {
    identical(its, portions.filter(it => blamed_for(it, blames) == culprit))
  } by {
    filter_same(
      portions,
      it => culprit_of(it, blames) == culprit,
      it => blamed_for(it, blames) == culprit,
    )
  }

  add_up_each(by_culprit).sorted_by(group => (-group.total(), group.culprit.sort_key()))
}

fn culprit_of(portion: Portion, blames: [Blame]) -> Culprit {
  blame = blames[portion.origin]
  if portion.is_en_route { blame.en_route } else { blame.at_gate }
}

fn add_up_each(by_culprit: Map<Culprit, List<Portion>>) -> List<Group> {
  claim result.all_distinct(group => group.culprit)
  claim every culprit, _ in by_culprit {
    any group in result { group.culprit == culprit }
  }

  claim every group in result {
    is_added_up(group)
      and by_culprit.get(group.culprit) is some(its)
      and identical(its, group.portions)
  }

  claim result.sum(it => it.own)
    == by_culprit.entry_list().sum(entry => entry.value.sum(own_minutes))
  claim result.sum(it => it.knock_on)
    == by_culprit.entry_list().sum(entry => entry.value.sum(knock_on_minutes))

  var groups = List<Group>()
  for culprit, its_portions in by_culprit {
    invariant every group in groups {
      is_added_up(group)
        and by_culprit.get(group.culprit) is some(its)
        and identical(its, group.portions)
    }

    groups.push(add_up(culprit, its_portions))
  }

  groups
}

fn add_up(culprit: Culprit, portions: [Portion]) -> Group {
  claim result.culprit == culprit and identical(result.portions, portions) and is_added_up(result)

  knock_ons = portions.filter(it => not it.is_own())
  Group {
    culprit,
    portions,
    own: portions.filter(it => it.is_own()).sum(it => it.minutes),
    knock_on: knock_ons.sum(it => it.minutes),
    delays: Set.of(portions.map(it => it.origin)).size,
    flights_hit: Set.of(knock_ons.map(it => it.fell_on)).size,
  }
}

spec fn blamed_for(portion: Portion, blames: [Blame]) -> Culprit? {
  blame = try blames.get(portion.origin)
  if portion.is_en_route { blame.en_route } else { blame.at_gate }
}

spec fn is_added_up(group: Group) -> Bool {
  group.own == group.portions.sum(own_minutes)
    and group.knock_on == group.portions.sum(knock_on_minutes)
    and group.own + group.knock_on == group.portions.sum(it => it.minutes)
}

// However the minutes are blamed, the ranking adds up as the one by flight does.
pub proof fn the_rankings_agree(week: Week, period: Period, scope: Scope, blames: [Blame]) {
  require blames.size == week.legs.size
  claim if rank(week, period, scope) returns causes
      and portions_in(week, period, scope) returns portions
      and rank_groups(portions, blames) returns groups {
    groups.sum(it => it.own) == causes.sum(it => it.own)
      and groups.sum(it => it.knock_on) == causes.sum(it => it.knock_on)
  }
}

// For each flight that left an airport, the airport is charged at most once for any one departure,
// and with no more than that flight lost at the gate. It's charged with nothing else.
pub proof fn airports_answer_only_for_their_gates(week: Week, period: Period, scope: Scope) {
  claim if blame_airports(week) returns blames
      and portions_in(week, period, scope) returns portions
      and rank_groups(portions, blames) returns groups {
    every group in groups {
      if group.culprit is :airport(code) {
        group.portions.all_distinct(it => (it.origin, it.fell_on)) and every it in group.portions {
          week.legs.get(it.origin) is some(leg)
            and leg.flight.from == code
            and it.minutes <= leg.split.new
        }
      }
    }
  }
}
