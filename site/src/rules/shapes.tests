// Shapes for the other tests to measure.
import ./grid { Mask, column_of, mask_where, row_of }

pub fn shape(is_dry: fn(Int, Int) -> Bool) -> Mask {
  mask_where(cell => is_dry(column_of(cell), row_of(cell)))
}

// A chart with a small picture on it, in which # is dry.
pub fn sketch(lines: [Str], left: Int = 10, top: Int = 10) -> Mask {
  shape((x, y) => lines.get(y - top)?.bytes.get(x - left) == '#')
}
