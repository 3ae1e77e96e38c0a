// The job in hand.
import router
import ./dredger
import ./rules/commission { Commission }
import ./rules/order { ChartNumber, Order, chart_count }

pub var order = Order(linked_chart() else any_chart(), linked_commission() else :crescent)

// This follows whole strokes, so the terms don't flicker while the jet is open.
pub live inspection = @order.inspect(dredger.settled.land())

fn any_chart() -> ChartNumber { 1 + Random.below(chart_count) }
fn linked_chart() -> ChartNumber? { ChartNumber.of(try router.query("chart")?.to_int()) }
fn linked_commission() -> Commission? { Commission.from_name(try router.query("shape")) }

// The model and the sand stay as they are.
pub fn choose(commission: Commission) { @order.change_commission(commission) }
