// Ranks reasons or airports by the minutes of departure delay that each one caused.
import text_search
import ./culprits { Blame, Culprit }
import ./portions { Portion }

// One row of the ranking. `delays` counts the flights on which its minutes started.
pub data Group {
  culprit: Culprit,
  portions: List<Portion>,
  own: Int,
  knock_on: Int,
  delays: Int,
  flights_hit: Int,
}

pub fn Group.total(self) -> Int { @own + @knock_on }

// `blames` has an entry for each leg of the week.
pub fn rank_groups(portions: [Portion], blames: [Blame]) -> List<Group> {
  portions
    .group_by(portion => culprit_of(portion, blames))
    .map((culprit, its_portions) => add_up(culprit, its_portions))
    .sorted_by(group => (-group.total(), text_search.fold(group.culprit.title())))
}

fn culprit_of(portion: Portion, blames: [Blame]) -> Culprit {
  blame = blames[portion.origin]
  if portion.is_en_route { blame.en_route } else { blame.at_gate }
}

fn add_up(culprit: Culprit, portions: [Portion]) -> Group {
  knock_ons = portions.filter(it => not it.is_own())
  Group {
    culprit,
    portions,
    own: portions.filter(it => it.is_own()).sum(it => it.minutes),
    knock_on: knock_ons.sum(it => it.minutes),
    delays: Set.of(portions.map(it => it.origin)).size,
    flights_hit: Set.of(knock_ons.map(it => it.fell_on)).size,
  }
}
