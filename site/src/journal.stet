// The player's logbook, and the only three changes that are made to it.
import ./damage
import ./rules/logbook { Entry, Logbook, Standing }
import ./rules/order { ChartNumber }
import ./rules/voyage { LegIndex, VoyageNumber }
import ./slot
import ./spare

// All that's in the slot, and anything that only the spare copy has.
pub live book = spare.caught_up(slot.saved.value, spare.recovered)

pub fn record(entry: Entry) -> Standing {
  if save(it => it.add(entry)) { :first_try } else { :chart_was_tried }
}

// The entry and the leg go in one save, so neither can be kept without the other.
pub fn record_leg(number: VoyageNumber, leg: LegIndex, entry: Entry) -> Standing {
  save(it => it.add_leg(number, leg, entry))
}

pub fn strike_out(chart: ChartNumber) { save(it => it.strike_out(chart)) }

fn save<R: Owned>(make_change: pure fn(edit Logbook) -> R) -> R {
  damaged = damage.texts()
  recovered = spare.recovered
  outcome = slot.saved.change(it => {
    it = spare.caught_up(it, recovered)
    make_change(edit it)
  })

  if slot.saved.has_failed and damage.make_room() { slot.save_again() }
  if not slot.saved.has_failed { spare.renew() }
  damage.keep(damaged)
  outcome
}
