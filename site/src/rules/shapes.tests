// Shapes for the other tests to measure.
import math
import random
import vectors { vec2 }
import ./commission { Commission }
import ./hull
import ./regions { Region, neighbors }
import ./grid {
  Column, Mask, Row, cell_at, cell_under, cells_of, center_of, centroid, column_of,
  distance_squared, distance_to_edge, mask_where, row_of,
}

pub fn shape(is_dry: fn(Int, Int) -> Bool) -> Mask {
  mask_where(cell => is_dry(column_of(cell), row_of(cell)))
}

// A chart with a small picture on it, in which # is dry.
pub fn sketch(lines: [Str], left: Int = 10, top: Int = 10) -> Mask {
  shape((x, y) => lines.get(y - top)?.bytes.get(x - left) == '#')
}

// Whether a point is in a disc, which is given by its center and its radius.
pub fn is_in_disc(x: Int, y: Int, disc: (Int, Int, Int)) -> Bool {
  (center_x, center_y, radius) = disc
  (x - center_x).pow(2) + (y - center_y).pow(2) <= radius.pow(2)
}

// The land that's in any of the discs and none of the holes.
pub fn discs(dry: [(Int, Int, Int)], holes: [(Int, Int, Int)] = []) -> Mask {
  shape((x, y) => {
    dry.any(disc => is_in_disc(x, y, disc)) and not holes.any(hole => is_in_disc(x, y, hole))
  })
}

pub fn crescent() -> Mask { discs([(80, 60, 40)], holes: [(100, 60, 32)]) }
pub fn ring() -> Mask { discs([(80, 60, 40)], holes: [(80, 60, 25)]) }

// A letter F, which has no symmetry.
pub fn is_in_letter(x: Int, y: Int) -> Bool {
  30 <= y < 90 and 40 <= x and x < if y < 44 { 90 } else if 54 <= y < 66 { 76 } else { 56 }
}

// The land inside a rope round the corners, less some bays. Each bay is given by the middle of its
// mouth and its count of cells.
pub fn carved(corners: [(Int, Int)], bays: [(Int, Int, Int)]) -> Mask {
  var land = hull.enclosed_by(shape((x, y) => corners.has((x, y))))
  for (x, y, size) in bays {
    nearest_first = cells_of(land).sorted_by(cell => distance_squared(cell, cell_at(x, y)))
    for cell in nearest_first[..size] { land[cell] = false }
  }

  land
}

pub fn trefoil() -> Mask {
  carved([(28, 21), (131, 19), (82, 107)], [(80, 8, 753), (44, 70, 771), (117, 69, 772)])
}

// Some land that's plainly what each commission asks for.
pub fn example(commission: Commission) -> Mask {
  match commission {
    :crescent => crescent()
    :ring => ring()
    :three_islets => discs([(40, 40, 18), (110, 35, 20), (80, 90, 16)])
    :serpent => shape((x, y) => {
      20 < x < 140 and (F64(y) - 60.0 - 30.0 * (F64(x - 20) / 19.0).sin()).abs() < 12.0
    })
    :spectacles => discs([(52, 60, 30), (108, 60, 30)], holes: [(52, 60, 18), (108, 60, 18)])
    :twins => discs([(45, 60, 22), (110, 60, 22)])
    :two_atolls => discs([(42, 60, 30), (118, 60, 30)], holes: [(42, 60, 18), (118, 60, 18)])
    :trefoil => trefoil()
    :compass_rose => shape((x, y) => {
      is_in_disc(x, y, (80, 60, 48)) and min((x - 80).abs(), (y - 60).abs()) < 10
    })
  }
}

// The same land, turned about the middle of the chart.
pub fn turned(land: Mask, degrees: F64) -> Mask {
  (middle, angle) = (vec2(80.0, 60.0), math.tau * degrees / 360.0)
  heading = vec2(angle.cos(), angle.sin())
  mask_where(cell => {
    cell_under(middle + (center_of(cell) - middle).rotate(heading)) is some(from) and land[from]
  })
}

// The same land, at `scale` times its width and height about the middle of the chart.
pub fn resized(land: Mask, scale: F64) -> Mask {
  middle = vec2(80.0, 60.0)
  mask_where(
    cell => cell_under(middle + (center_of(cell) - middle) / scale) is some(from) and land[from]
  )
}

// The same land, with each column moved east by as many cells as `push` gives for it.
pub fn pulled_apart(land: Mask, push: fn(Int) -> Int) -> Mask {
  var pulled = mask_where(_ => false)
  for cell in cells_of(land) {
    pulled[cell_at(column_of(cell) + push(column_of(cell)), row_of(cell))] = true
  }

  pulled
}

// Cuts the land along straight lines, drawn at random.
pub fn cut_up(land: Mask, count: Int, edit rng: random.Rng) -> List<Region> {
  cells = cells_of(land)
  seeds = rng.sample(cells, count)
  seeds.map(
    seed => cells.filter(cell => seeds.min_by(other => distance_squared(cell, other)) == seed)
  )
}

// Puts each piece anywhere on the chart, clear of the others. This is none if it finds no room.
pub fn strewn(pieces: [Region], edit rng: random.Rng) -> Mask? {
  var land = mask_where(_ => false)
  for piece in pieces {
    for cell in try room_for(piece, land, edit rng) { land[cell] = true }
  }

  land
}

fn room_for(piece: Region, land: Mask, edit rng: random.Rng) -> Region? {
  for _ in 0..100 {
    (east, south) = (rng.between(-80, 80), rng.between(-60, 60))
    moved = piece.filter_map(cell => {
      cell_at(try Column.of(column_of(cell) + east), try Row.of(row_of(cell) + south))
    })

    if moved.size == piece.size
        and moved.all(cell => neighbors(cell, :sides_and_corners).all(next => not land[next])) {
      return moved
    }
  }

  none
}

// The same land, and a spit four cells wide that runs out from its middle for at most `length`.
pub fn with_spit(land: Mask, degrees: F64, length: F64) -> Mask {
  (middle, angle) = (centroid(cells_of(land)), math.tau * degrees / 360.0)
  heading = vec2(angle.cos(), -angle.sin())
  mask_where(cell => {
    along = (center_of(cell) - middle).rotate(heading)
    land[cell] or (0.0 < along.x < length and along.y.abs() < 2.0 and distance_to_edge(cell) > 2)
  })
}

// Reads eight bytes as a picture, eight cells square.
pub fn has_bit(bits: [u8; 8], x: Int, y: Int) -> Bool {
  0 <= x < 8 and 0 <= y < 8 and ((bits[y] >> x) & 1) == 1
}

// The same land, flipped from east to west.
pub fn mirrored(land: Mask) -> Mask { shape((x, y) => land[cell_at(159 - x, y)]) }

// The same land, with loops on causeways, lumps and bites put at random.
pub fn disguised(land: Mask, edit rng: random.Rng) -> Mask {
  middle = centroid(cells_of(land))
  var changed = land
  for _ in 0..1 + rng.below(2) {
    (x, y, radius) = (rng.between(12, 148), rng.between(12, 108), rng.between(4, 11))
    way = vec2(F64(x), F64(y)) - middle
    match rng.below(4) {
      0 => changed = shape((i, j) => changed[cell_at(i, j)] or is_in_disc(i, j, (x, y, radius)))
      1 => changed = shape((i, j) => changed[cell_at(i, j)] and not is_in_disc(i, j, (x, y, 12)))
      else => changed = shape((i, j) => {
        from_middle = center_of(cell_at(i, j)) - middle
        is_on_causeway = 0.0 < from_middle.dot(way) < way.length_squared()
          and from_middle.cross(way).abs() < way.length()
        changed[cell_at(i, j)]
          or (not is_in_disc(i, j, (x, y, radius - 2))
            and (is_on_causeway or is_in_disc(i, j, (x, y, radius + 1))))
      })
    }
  }

  changed
}

// The same land at 0.5 to 1.1 times its size, turned and perhaps flipped, anywhere on the chart.
pub fn tossed(land: Mask, edit rng: random.Rng) -> Mask {
  cells = cells_of(land)
  middle = centroid(cells)
  loop {
    (scale, angle) = (0.5 + 0.6 * rng.float(), math.tau * rng.float())
    (heading, flip) = (vec2(angle.cos(), angle.sin()), vec2(F64(2 * rng.below(2) - 1), 1.0))
    place = vec2(160.0 * rng.float(), 120.0 * rng.float())
    if cells.all(cell => {
      cell_under(place + (center_of(cell) - middle).times(flip).rotate(heading) * scale) is not none
    }) {
      back = vec2(heading.x, -heading.y)
      return mask_where(cell => {
        from = middle + ((center_of(cell) - place) / scale).rotate(back).times(flip)
        cell_under(from) is some(source) and land[source]
      })
    }
  }
}
