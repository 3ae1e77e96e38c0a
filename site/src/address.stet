// What the page's address says: `?chart=C&shape=S` in free play, or `?voyage=V&beat=T`. A part
// that's missing or bad reads as none.
import router
import ./rules/commission { Commission }
import ./rules/order { ChartNumber }
import ./rules/voyage { Total, VoyageNumber }

pub fn chart() -> ChartNumber? { ChartNumber.of(try router.query("chart")?.to_int()) }
pub fn commission() -> Commission? { Commission.from_name(try router.query("shape")) }
pub fn voyage() -> VoyageNumber? { VoyageNumber.of(try digits("voyage")) }
pub fn total_to_beat() -> Total? { Total.of(try digits("beat")) }

fn digits(name: Str) -> Int? { router.query(name)?.bytes.parse_digits(10) }

pub fn show_free_play() { router.replace("/") }
pub fn show_voyage(number: VoyageNumber) { router.replace("/?voyage={number}") }
