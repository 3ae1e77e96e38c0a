// The job in hand.
import ./rules/order { ChartNumber, Order, chart_count }

pub var order = Order(any_chart(), :crescent)

fn any_chart() -> ChartNumber { 1 + Random.below(chart_count) }
