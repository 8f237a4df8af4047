// The lemmas behind the claims in patches.stet, and the terms that only its proofs use.
part of patches

spec fn are_bounds_of(offsets: Bounds, scales: Bounds, rows: [RowTerms]) -> Bool {
  every k: Lane {
    offsets.is_from(k, -1e9) and scales.is_from(k, -1e9) and every row in rows {
      offsets.has(k, row.offset[k]) and scales.has(k, row.scale[k])
    }
  }
}

// Rounding never reverses the order of two products or two sums.
proof fn square_is_within(
  offsets: Bounds,
  scales: Bounds,
  across: Bounds,
  k: Lane,
  row: RowTerms,
  column: F32,
) {
  require offsets.is_from(k, -1e9) and offsets.has(k, row.offset[k])
  require scales.is_from(k, -1e9) and scales.has(k, row.scale[k]) and row.scale[k] >= 0.0
  require across.is_from(k, 0.0) and across.has(k, column)
  claim offsets.least[k] + scales.least[k] * across.least[k]
    <= row.offset[k] + row.scale[k] * column
  claim row.offset[k] + row.scale[k] * column <= offsets.most[k] + scales.most[k] * across.most[k]
}

// A cell's intensity by the line, or by the formula if there's none.
spec fn Scene.measure(self, line: Line?, k: Lane, square: F32, index: Int) -> F32 {
  term = @model.term_at(index)
  if line is some(fitted) {
    fitted.estimate(k, square, term)
  } else {
    @terms.intensity(k, square, term)
  }
}

spec fn Scene.measure_at(self, line: Line?, cell: Cell, k: Lane) -> F32 {
  opaque
  @measure(line, k, @square_at(cell, k), cell.index)
}

spec fn Scene.is_no_worse(self, line: Line?, cell: Cell, intensity: Lanes, square: Lanes) -> Bool {
  every k: Lane {
    not (@measure_at(line, cell, k) > intensity[k] or @square_at(cell, k) < square[k])
  }
}

spec fn Scene.is_from_patch(
  self,
  block: Block,
  bin: Bin,
  line: Line?,
  intensity: Lanes,
  square: Lanes,
) -> Bool {
  every k: Lane {
    @has_square(block, bin, square[k], k)
      and (identical(intensity[k], F32.min_value()) or any cell: Cell {
        @has(block.spans, bin, cell) and identical(intensity[k], @measure_at(line, cell, k))
      })
  }
}

spec fn Scene.is_measured(self, block: Block, bin: Bin, line: Line?, worst: Worst) -> Bool {
  opaque
  @is_from_patch(block, bin, line, worst.intensity, worst.square) and every cell: Cell {
    if @has(block.spans, bin, cell) { @is_no_worse(line, cell, worst.intensity, worst.square) }
  }
}

proof fn formula_bounds_patch(scene: Scene, block: Block, bin: Bin, worst: Worst, k: Lane) {
  require scene.is_sound()
    and scene.is_in_grid(block)
    and scene.is_measured(block, bin, none, worst)
  claim scene.is_worst(block, bin, worst, batch.no_margins, k)

  prove scene.terms.is_in_range(scene.model)

  margins_bound_patch(scene, block, bin, none, batch.no_margins, worst, k)
}

proof fn line_bounds_patch(
  scene: Scene,
  block: Block,
  first: Int,
  bin: Size,
  end: Int,
  line: Line,
  worst: Worst,
  k: Lane,
) {
  require first <= bin < end <= scene.columns.size
    and scene.serves(line, first, end)
    and scene.is_in_grid(block)
  require scene.is_measured(block, scene.columns[bin], line, worst)
  claim scene.is_worst(block, scene.columns[bin], worst, line.margins(), k)

  prove every cell: Cell {
    if scene.has(block.spans, scene.columns[bin], cell) { scene.is_in_run(cell, first, end) }
  }

  margins_bound_patch(scene, block, scene.columns[bin], line, line.margins(), worst, k)
}

// Margins that hold at each cell also hold for the highest of them.
proof fn margins_bound_patch(
  scene: Scene,
  block: Block,
  bin: Bin,
  line: Line?,
  margins: Margins,
  worst: Worst,
  k: Lane,
) {
  require scene.is_measured(block, bin, line, worst) and margins.below[k] <= 1e9
  require every cell: Cell {
    if scene.has(block.spans, bin, cell) {
      margins.allow(
        k,
        scene.measure_at(line, cell, k),
        scene.terms.intensity_at(scene.model, cell, k),
      )
    }
  }

  claim scene.is_worst(block, bin, worst, margins, k)

  unfold scene.is_measured(block, bin, line, worst)
  stays_no_intensity(margins.below[k])
  highest = worst.intensity[k]
  most = margins.most(k, highest)
  prove identical(highest, F32.min_value()) or is_number(most)
  prove scene.reaches(block, bin, margins.least(k, highest), k)
  prove every cell: Cell {
    if scene.has(block.spans, bin, cell) { scene.terms.intensity_at(scene.model, cell, k) <= most }
  } by {
    most_rises(scene.measure_at(line, cell, k), highest, margins.above[k])
  }
}

spec fn is_number(x: F32) -> Bool { x <= F32.infinity() }

proof fn most_rises(estimate: F32, highest: F32, margin: F32) {
  require not (estimate > highest) and is_number((estimate + margin).floor())
  require identical(highest, F32.min_value()) or is_number((highest + margin).floor())
  claim (estimate + margin).floor() <= (highest + margin).floor()
}

proof fn floor_rises(a: F32, b: F32) {
  require a <= b
  claim a.floor() <= b.floor()
}

proof fn stays_no_intensity(margin: F32) {
  require margin <= 1e9
  claim (F32.min_value() + margin).floor() <= no_intensity

  prove F32.min_value() + margin <= F32(-1e10) + margin <= F32(-1e10) + 1e9 <= F32(-4e9)

  floor_rises(F32.min_value() + margin, -4e9)
}

spec fn Gathered.is_from(self, scene: Scene, block: Block, bin: Bin, lane: Lane) -> Bool {
  @squares.size == @cells.size
    and @softness_terms.size == @cells.size
    and every at, cell in @cells {
      scene.has(block.spans, bin, cell)
        and identical(@squares[at], scene.square_at(cell, lane))
        and identical(@softness_terms[at], scene.model.term_at(cell.index))
    }
}
