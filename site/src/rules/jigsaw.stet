// Slides the land's islands over the model one by one, like the pieces of a jigsaw.
import ./grid { Mask, cells_of, column_of, row_of }
import ./regions { Region }
import ./runs { Bare, Run, runs_of, scaled_to, size_of }
import ./spots { Spots, Step }

// A piece is tried at each spot on the model, and then slid a cell at a time from the best.
const slides = [(1, 0), (0, 1), (-1, 0), (0, -1), (1, 1), (-1, 1), (-1, -1), (1, -1)]

// Only the largest pieces are moved about. Any others are dropped into the gaps that those leave.
const most_moved = 5

// The piece that's laid first can take another's place. So the jigsaw is begun afresh with each of
// the large pieces, at each of a few spots that are well apart.
const most_leads = 3
const model_per_lead = 8
const openings_per_lead = 4
const steps_between_openings = 3

// The largest share of the model that the islands cover between them, if each is slid but isn't
// turned or flipped. They're first scaled to the model's area together, so the answer says nothing
// about size.
pub fn coverage(islands: [Region], model: Mask) -> F64 {
  cells = cells_of(model)
  if islands.is_empty() or cells.is_empty() { return 0.0 }
  largest_first = islands.sorted_by(island => -island.size).map(island => runs_of(island.sorted()))
  shapes = scaled_to(cells.size, largest_first).filter_map(runs => held(runs))
  Spots { step, cells: spot_cells } = Spots.on(cells)
  spots = spot_cells.map(cell => Place { x: column_of(cell), y: row_of(cell) })
  ground = runs_of(cells)
  layout = rough_layout(ground, shapes[..min(shapes.size, most_moved)], spots, step)
  F64(cells.size - Jigsaw.of(ground, shapes, spots).finish(layout).size()) / F64(cells.size)
}

// The search runs after every stroke, so this part of it looks at just one row in each `step`.
fn rough_layout(ground: [Run], shapes: [List<Run>], spots: [Place], step: Step) -> Layout {
  claim result.size == shapes.size

  rough = Jigsaw.of(
    thinned(ground, step),
    shapes.map(runs => thinned(runs, step)),
    spots.map(spot => Place { ..spot, y: spot.y / step }),
  )

  empty: Layout = List.filled(shapes.size, none)
  var layouts = List<Layout>()
  for lead, piece in rough.pieces {
    // Whichever is best has a place for each piece.
    invariant every layout in layouts { layout.size == shapes.size }

    if lead == most_leads
        or (lead > 0 and size_of(piece.runs) * model_per_lead < rough.model.size()) {
      break
    }

    for opening in piece.openings(step) {
      var layout = empty
      layout[lead] = opening
      layouts.push(rough.settled(layout, lead + 1))
    }
  }

  best = layouts.min_by(layout => rough.left_by(layout).size()) else empty
  best.map(laid => laid.map(at => Place { ..at, y: at.y * step }))
}

// A piece is held by the middle of its longest run, and measured from there.
fn held(runs: [Run]) -> List<Run>? {
  longest = try runs.max_by(run => run.size())
  runs.map(run => run.slid(-(longest.from + longest.to) / 2, -longest.row))
}

fn thinned(runs: [Run], step: Step) -> List<Run> {
  runs.filter(run => run.row % step == 0).map(run => Run { ..run, row: run.row / step })
}

data Place { x: Int, y: Int }

// How many bare cells a piece covers when it's held at a place.
data PieceFit { at: Place, count: Int }

fn PieceFit.of(runs: [Run], bare: Bare, at: Place) -> PieceFit {
  PieceFit { at, count: bare.count_under(runs, at.x, at.y) }
}

// `alone` has its fit at each spot when there's no other piece on the model, with the best first.
data Piece { runs: List<Run>, alone: List<PieceFit> }

// A piece stays where it lies unless another place is better.
fn Piece.best_place(self, bare: Bare, lying: Place?) -> Place? {
  var best = PieceFit.of(@runs, bare, lying else try @alone.first()?.at)
  for spot in @alone {
    // Other pieces can only make a spot worse, so none of the rest can win.
    if spot.count <= best.count { break }
    fit = PieceFit.of(@runs, bare, spot.at)
    if fit.count > best.count { best = fit }
  }

  loop {
    from = best.at
    for (east, south) in slides {
      fit = PieceFit.of(@runs, bare, Place { x: from.x + east, y: from.y + south })
      if fit.count > best.count { best = fit }
    }

    if best.at == from { return from }
  }
}

// These are for a rough jigsaw, whose rows are a step apart.
fn Piece.openings(self, step: Step) -> List<Place> {
  var chosen = List<Place>()
  for PieceFit { at, .. } in @alone {
    if chosen.size == openings_per_lead { break }
    if chosen.all(
      other => max((at.x - other.x).abs() / step, (at.y - other.y).abs()) >= steps_between_openings
    ) {
      chosen.push(at)
    }
  }

  chosen
}

data Jigsaw { model: Bare, pieces: List<Piece> }

// Where each piece lies, if it has been laid.
type Layout = List<Place?>

fn Jigsaw.of(ground: [Run], shapes: [List<Run>], spots: [Place]) -> Jigsaw {
  model = Bare.of(ground)
  pieces = shapes.map(runs => Piece {
    runs,
    alone: spots.map(spot => PieceFit.of(runs, model, spot)).sorted_by(fit => -fit.count),
  })

  Jigsaw { model, pieces }
}

fn Jigsaw.left_by(self, layout: Layout) -> Bare {
  require layout.size <= @pieces.size

  var bare = @model
  for i, laid in layout {
    if laid is some(at) { bare.cover(@pieces[i].runs, at.x, at.y) }
  }

  bare
}

// Takes up each piece in turn, and puts it where it does most good, until none of them moves.
fn Jigsaw.settled(self, take layout: Layout, first_turn: Size) -> Layout {
  require layout.size <= @pieces.size
  claim result.size == (old layout).size

  var turn = first_turn, unmoved = 0
  while unmoved < layout.size {
    i = turn % layout.size
    lying = layout[i].take()
    layout[i] = @pieces[i].best_place(@left_by(layout), lying)
    unmoved = if layout[i] == lying { unmoved + 1 } else { 1 }
    turn = i + 1
  }

  layout
}

// Settles the pieces that the layout has, drops in the rest, and returns what's still bare.
fn Jigsaw.finish(self, layout: Layout) -> Bare {
  require layout.size <= @pieces.size

  var bare = @left_by(@settled(layout, 0))
  for piece in @pieces[layout.size..] {
    at = piece.best_place(bare, none) else continue
    bare.cover(piece.runs, at.x, at.y)
  }

  bare
}
