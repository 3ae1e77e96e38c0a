// The job in hand, and the player's work on it.
import ./rules/order { ChartNumber, Order, chart_count }
import ./rules/seabed { Seabed }

pub var order = Order(any_chart(), :crescent)
pub var bed = Seabed.open_water(u64(@order.number))

fn any_chart() -> ChartNumber { 1 + Random.below(chart_count) }
