// The rule against copies, which catches a tracing that's been cut or holed to meet a commission's
// counts. likeness.stet and jigsaw.stet have its two searches.
import ./grid { Mask }
import ./jigsaw { coverage }
import ./likeness { likeness }
import ./survey { islands_of }

// Plain crescents, rings and the rest usually have less of their land on a model than this. Now and
// then one has more and is refused, and the plumper it is, the more often.
const most_likeness = 0.82

// Two or three round islets usually cover less of a model than this, though not on every chart.
const most_coverage = 0.9

// The land may match the model as one piece, or an island at a time.
pub fn is_copy(land: Mask, model: Mask) -> Bool {
  islands = islands_of(land)
  likeness(land, model) > most_likeness
    or (islands.size >= 2 and coverage(islands, model) > most_coverage)
}
