// The ways into a voyage, and out of one.
import locale
import widgets/dialog
import widgets/toasts
import ./course
import ./dredger
import ./game
import ./journal
import ./rules/voyage { VoyageNumber, voyage_on }

// Returns false if the player would rather stay with their land.
pub fn open_voyage(number: VoyageNumber) -> Bool {
  if is_in_hand(number) { return true }
  if not await may_discard() { return false }
  game.embark(number)
  true
}

// Whether the harbor already shows where this voyage goes on from.
fn is_in_hand(number: VoyageNumber) -> Bool {
  course.passage?.number == number and not course.is_out_of_step()
}

// The page may have been open since yesterday, so the date is read at each call.
pub fn open_todays_voyage() {
  today = locale.local_date(Clock.now()) else panic("this device's time zone isn't known")
  number = voyage_on(today)
  if is_in_hand(number) {
    return toasts.show("This is today's voyage. There's a new one tomorrow.")
  }

  _ = await open_voyage(number)
}

pub fn open_another_voyage() {
  unbegun = journal.book.unbegun()
  if unbegun.is_empty() {
    return toasts.show("You've begun every voyage that there is.")
  }

  _ = await open_voyage(unbegun[Random.below(unbegun.size)])
}

pub fn leave_voyage() {
  if await may_discard() { game.go_ashore() }
}

pub fn may_discard() -> Bool {
  claim if succeeds and result and old dredger.has_unfinished_land { dialog.confirm returned true }

  if not dredger.has_unfinished_land { return true }
  await dialog.confirm(
    "Discard your unfinished land?",
    detail: "It hasn't been scored, and won't be kept.",
    accept: "Discard it",
    is_destructive: true,
  )
}
