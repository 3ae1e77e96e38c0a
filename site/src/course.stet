// The voyage that this tab is on, if any, and how much of it may be shown. Only game.stet moves it,
// since the job in hand has to move with it.
import ./address
import ./journal
import ./pour_timer
import ./rules/logbook { Stage }
import ./rules/order { Order }
import ./rules/voyage { Leg, LegIndex, Total, Voyage, VoyageNumber, chart_of, commission_of }

pub data Passage { number: VoyageNumber, stage: Stage, to_beat: Total? = none }

// This is none in free play. It stays on its leg even if another tab goes ahead.
pub var passage: Passage? = linked_passage()

pub live leg: (VoyageNumber, LegIndex)? = if @passage
    is some(Passage { number, stage: :leg(index), .. }) {
  (number, index)
} else {
  none
}

// A leg is saved as soon as it's scored, but its points would give the result away before the pour.
pub live legs_shown: List<Leg> = match @leg {
  some((number, index)) => {
    scored = journal.book.legs_of(number)
    if pour_timer.has_ended { scored } else { scored[..min(index, scored.size)] }
  }
  none => []
}

// The logbook can be read during a pour, so it holds that leg back too.
pub live voyages_shown: List<Voyage> = journal.book.voyages.filter_map(begun => {
  if not pour_timer.is_running or @passage?.number != begun.number { return some(begun) }
  if @legs_shown.is_empty() { none } else { some(Voyage { ..begun, legs: @legs_shown }) }
})

fn linked_passage() -> Passage? {
  number = try address.voyage()
  Passage { number, stage: journal.book.stage(number), to_beat: address.total_to_beat() }
}

pub fn leg_order() -> Order? {
  (number, index) = try @leg
  Order(chart_of(number, index), commission_of(number, index))
}

// Whether the logbook has this voyage go on from somewhere else.
pub fn is_out_of_step() -> Bool {
  @passage is some(current) and current.stage != journal.book.stage(current.number)
}

// A score to beat belongs to its own voyage, and is dropped for any other.
pub fn enter(number: VoyageNumber) {
  if @passage?.number == number { return }
  @passage = Passage { number, stage: journal.book.stage(number) }
  address.show_voyage(number)
}

// Goes to the voyage's first unscored leg, or to its summary.
pub fn advance() {
  current = @passage else return
  @passage = Passage { ..current, stage: journal.book.stage(current.number) }
}

pub fn leave() { @passage = none }
