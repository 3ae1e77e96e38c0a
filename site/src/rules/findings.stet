// Works out whether long coasts or lagoons fool the player's eye.
//
// A player stops when the land looks equal to the model. So whatever makes it look larger than it
// is, which is to inflate their estimate, shows up as a shortage.
//
// A ring has both a lagoon and a long coast, and plain averages would blame each for the other. So
// this fits two parallel lines by least squares, one to the islands with lagoons and one to the
// rest. Their slope is the coast's doing, and the gap between them is the lagoon's.
//
// A miss changes the coast too: land that's left too thin has more coast for its area. So the fit
// goes by a fixed coast for each commission, and never by those that the player made.
import ./commission { Commission }
import ./logbook { Entry }

// The scatter is judged from the trials that are left over once the lines have been fitted.
const fewest_spare_trials = 3
const fewest_in_each_group = 2
const least_coast_spread = 0.02
const least_effect = 1.0

// In times the coast of a round island of the same area.
table fixed_coast(commission: Commission) -> F64 {
  :crescent     => 2.0
  :ring         => 2.4
  :three_islets => 1.9
  :serpent      => 2.5
  :spectacles   => 2.8
  :twins        => 1.6
  :two_atolls   => 3.2
  :trefoil      => 1.8
  :compass_rose => 2.1
}

// `surplus` is in percent of the model.
pub data Trial { coast_ratio: F64, has_lagoon: Bool, surplus: F64 }

pub fn Trial.of(entry: Entry) -> Trial {
  Trial {
    coast_ratio: fixed_coast(entry.commission),
    has_lagoon: entry.lagoons > 0,
    surplus: 100.0 * F64(entry.score.surplus()) / F64(entry.score.model_area),
  }
}

// Nothing that happens in a game, and least of all its miss, moves the coast that it's judged by.
pub proof fn coast_is_fixed(entry: Entry, other: Entry) {
  require entry.commission == other.commission
  claim identical(Trial.of(entry).coast_ratio, Trial.of(other).coast_ratio)
}

// How much something adds to the surplus, and the margin of error at 90% confidence.
pub data Effect { size: F64, margin: F64 }
pub type Leaning = inflates | deflates | unclear

pub fn Effect.leaning(self) -> Leaning {
  // A habit is named just when it's over 1% and outside its margin of error.
  claim (result == :inflates) == (@size < -1.0 and @size < -@margin)
  claim (result == :deflates) == (@size > 1.0 and @size > @margin)

  bar = max(@margin, least_effect)
  if @size < -bar { :inflates } else if @size > bar { :deflates } else { :unclear }
}

// The trials with lagoons or those without, and the mean point that their line goes through.
pub data Group { trials: List<Trial>, coast_ratio: F64, surplus: F64 }

fn Group.of(take trials: List<Trial>) -> Group {
  count = F64(trials.size)
  Group {
    coast_ratio: trials.sum(trial => trial.coast_ratio) / count,
    surplus: trials.sum(trial => trial.surplus) / count,
    trials,
  }
}

// How far a trial lies from its group's mean point.
data Offset { coast: F64, surplus: F64 }

fn Group.offsets(self) -> List<Offset> {
  @trials.map(trial => Offset {
    coast: trial.coast_ratio - @coast_ratio,
    surplus: trial.surplus - @surplus,
  })
}

// An effect is none until there are trials enough, and varied enough, to measure it.
pub data Findings { groups: List<Group>, coast: Effect? = none, lagoon: Effect? = none }

pub fn findings(trials: [Trial]) -> Findings {
  // Nobody is told of a habit on the strength of a few games, or of one lagoon.
  claim if result.coast is not none { trials.size >= 5 }
  claim if result.lagoon is not none {
    trials.size >= 6
      and trials.count(trial => trial.has_lagoon) >= 2
      and trials.count(trial => not trial.has_lagoon) >= 2
  }

  groups = groups_of(trials)
  offsets = groups.flat_map(group => group.offsets())
  spread = offsets.sum(offset => offset.coast.powi(2))
  spare = trials.size - groups.size - 1
  if spare < fewest_spare_trials or spread < least_coast_spread { return Findings { groups } }

  slope = offsets.sum(offset => offset.coast * offset.surplus) / spread
  variance = offsets.sum(offset => (offset.surplus - slope * offset.coast).powi(2)) / F64(spare)
  noise = students_t(spare) * variance.sqrt()
  coast = Effect { size: slope, margin: noise / spread.sqrt() }
  Findings { lagoon: lagoon_effect(groups, coast, noise), coast, groups }
}

fn groups_of(trials: [Trial]) -> List<Group> {
  [false, true]
    .map(has_lagoon => trials.filter(trial => trial.has_lagoon == has_lagoon))
    .filter(members => not members.is_empty())
    .map(members => Group.of(members))
}

fn lagoon_effect(groups: [Group], coast: Effect, noise: F64) -> Effect? {
  [solid, hollow] = groups else return none
  if min(solid.trials.size, hollow.trials.size) < fewest_in_each_group { return none }
  extra_coast = hollow.coast_ratio - solid.coast_ratio
  margin_of_means = noise * (1.0 / F64(solid.trials.size) + 1.0 / F64(hollow.trials.size)).sqrt()
  Effect {
    size: hollow.surplus - solid.surplus - coast.size * extra_coast,
    margin: margin_of_means.hypot(coast.margin * extra_coast),
  }
}

// The 95th percentile of Student's t, to within 0.01 from three degrees of freedom up.
fn students_t(degrees: Int) -> F64 { 1.645 + 1.52 / F64(degrees) + 1.8 / F64(degrees * degrees) }
