// Estimates the cells of a belt, and finds the worst of each patch (see tiling.stet).
import masks
import cpu/simd512
import ./batch {
  Batch, Bounds, Lane, Lanes, Line, Margins, RowTerms, by_lane, greater, lanes, lesser,
}
import ./grid { Cell }
import ./shaking { Model }
import ./tiling { Belt, Block, Span }
import ./view { Bin }

part proofs/patches

// The highest intensity, in hundredths, and the least X² of some cells.
pub data Worst { intensity: Lanes, square: Lanes }

pub const no_cells = Worst { intensity: [F32.min_value(); lanes], square: [F32.max_value(); lanes] }

pub inline fn Worst.take_in(edit self, intensity: Lanes, square: Lanes) {
  raise_to(edit @intensity, intensity)
  lower_to(edit @square, square)
}

inline fn raise_to(edit highest: Lanes, values: Lanes) {
  claim every k: Lane { identical(highest[k], greater(values[k], (old highest)[k])) }

  for k in 0..lanes { highest[k] = greater(values[k], highest[k]) }
}

inline fn lower_to(edit least: Lanes, values: Lanes) {
  claim every k: Lane { identical(least[k], lesser(values[k], (old least)[k])) }

  for k in 0..lanes { least[k] = lesser(values[k], least[k]) }
}

// What the patches of one belt are estimated from.
pub type Scene {
  pub readonly model: read Model,
  pub readonly terms: read Batch,
  pub readonly columns: [Bin],
  pub readonly belt: read Belt,
  rows: List<RowTerms>,
  offsets: Bounds,
  scales: Bounds,
}
  claim @rows.size == @belt.rows.size
  claim every at, row in @rows { identical(row, @terms.row_at(@model, @belt.rows[at])) }
  claim if @terms.is_sound(@model) { are_bounds_of(@offsets, @scales, @rows) }

pub spec fn Scene.is_sound(self) -> Bool {
  @terms.is_sound(@model) and @terms.has_bounds_of(@model, @columns)
}

spec fn Scene.square_at(self, cell: Cell, k: Lane) -> F32 { @terms.square_at(@model, cell, k) }

// Whether the cell is in the patch that these spans have in the bin.
pub spec fn Scene.has(self, spans: [Span], bin: Bin, cell: Cell) -> Bool {
  bin.has(cell.column) and any span in spans { span.has(@belt.rows, cell) }
}

pub spec fn Scene.is_of(self, model: Model, terms: Batch, columns: [Bin], belt: Belt) -> Bool {
  identical(@model, model) and identical(@terms, terms) and @columns == columns and @belt == belt
}

pub simd fn Scene.new(model: Model, terms: Batch, columns: [Bin], belt: Belt) -> Scene {
  claim result.is_of(model, terms, columns, belt)

  simd512.enable()
  rows = belt.rows.map(row => terms.row_terms(model.grid.latitude_at(F64(row) + 0.5)))
  prove every at, row in rows { identical(row, terms.row_at(model, belt.rows[at])) }
  var offsets = batch.no_bounds, scales = batch.no_bounds
  for at, row in rows {
    invariant if terms.is_sound(model) { are_bounds_of(offsets, scales, rows[..at]) }

    offsets.take_in(row.offset, row.offset)
    scales.take_in(row.scale, row.scale)
  }

  Scene { model, terms, columns, belt, rows, offsets, scales }
}

// Returns a line for the belt's cells in some column bins.
pub inline fn Scene.line_for(self, first: Size, end: Size) -> Line {
  require end <= @terms.bins.size
  claim if @is_sound() { @serves(result, first, end) }

  var across = batch.no_bounds
  for at in first..end {
    invariant if @is_sound() {
      every k: Lane {
        across.is_from(k, 0.0) and every i in first..at {
          across.least[k] <= @terms.bins[i].least[k] and @terms.bins[i].most[k] <= across.most[k]
        }
      }
    }

    across.take_in(@terms.bins[at].least, @terms.bins[at].most)
  }

  squares = Bounds {
    least: by_lane(k => @offsets.least[k] + @scales.least[k] * across.least[k]),
    most: by_lane(k => @offsets.most[k] + @scales.most[k] * across.most[k]),
  }

  prove every cell: Cell, k: Lane {
    if @is_sound() and @is_in_run(cell, first, end) {
      across.has(k, @terms.column_at(@model, cell.column, k))
    }
  }

  prove every cell: Cell, k: Lane {
    if @is_sound() and @is_in_run(cell, first, end) { squares.has(k, @square_at(cell, k)) }
  } by {
    square_is_within(
      @offsets,
      @scales,
      across,
      k,
      @terms.row_at(@model, cell.row),
      @terms.column_at(@model, cell.column, k),
    )
  }

  prove every k: Lane {
    if @is_sound() { squares.most[k] <= 1e20 }
  }

  @terms.line_for(squares)
}

spec fn Scene.is_in_run(self, cell: Cell, first: Int, end: Int) -> Bool {
  @model.grid.has_cell(cell)
    and @belt.rows.has(cell.row)
    and any at, bin in @columns { first <= at < end and bin.has(cell.column) }
}

pub spec fn Scene.serves(self, line: Line, first: Int, end: Int) -> Bool {
  opaque
  every k: Lane {
    line.margins().below[k] <= 1e9 and every cell: Cell {
      if @is_in_run(cell, first, end) { @terms.is_near(line, @model, cell, k) }
    }
  }
}

// Counts the lanes that have an estimate, and where the line isn't good enough.
pub inline fn Scene.rough_lanes(self, line: Line) -> Int {
  (~masks.bitmask_x32(k => line.fits(k)) & u32((1 << @terms.count) - 1)).count_ones()
}

// If no line is good enough in this many lanes, using the formula in all is quicker than doubting.
const lanes_worth_the_formula = 6

// No cell of the patch is stronger or nearer than `worst` allows, and some cell is as strong, and
// some cell as near, unless it has none.
pub spec fn Scene.is_worst(
  self,
  block: Block,
  bin: Bin,
  worst: Worst,
  margins: Margins,
  k: Lane,
) -> Bool {
  opaque
  (least, most) = (margins.least(k, worst.intensity[k]), margins.most(k, worst.intensity[k]))
  (every cell: Cell {
    if @has(block.spans, bin, cell) {
      @terms.intensity_at(@model, cell, k) <= most and not (@square_at(cell, k) < worst.square[k])
    }
  })
    and @reaches(block, bin, least, k)
    and @has_square(block, bin, worst.square[k], k)
}

// Anything under this is what's left of `no_cells`, once a margin has been added.
pub const no_intensity = F32(-2e9)

pub spec fn Scene.reaches(self, block: Block, bin: Bin, intensity: F32, k: Lane) -> Bool {
  intensity <= no_intensity or any cell: Cell {
    @has(block.spans, bin, cell) and intensity <= @terms.intensity_at(@model, cell, k)
  }
}

pub spec fn Scene.has_square(self, block: Block, bin: Bin, square: F32, k: Lane) -> Bool {
  identical(square, F32.max_value()) or any cell: Cell {
    @has(block.spans, bin, cell)
      and identical(square, @square_at(cell, k))
      and square <= F32.max_value()
  }
}

// `term_of` gives each of the grid's cells its own softness term.
pub spec fn are_terms_of<T: Plain>(model: Model, cells: [T], term_of: fn(T) -> F32) -> Bool {
  every index, cell in cells {
    if term_of(cell) returns term { identical(term, model.term_at(index)) }
  }
}

// Finds the worst of the block's cells in each bin, whose intensity is only known to within the
// margins that it returns. `term_of` turns an item of `cells` into its softness term.
pub inline fn Scene.estimate<T: Plain>(
  self,
  block: Block,
  first: Size,
  end: Size,
  line: Line,
  cells: [T],
  term_of: fn(T) -> F32,
  edit patches: [Worst],
) -> Margins {
  proved require are_terms_of(@model, cells, term_of)
  claim patches.size == old patches.size and end - first <= patches.size and end <= @columns.size
  claim if @is_sound() and @serves(line, first, end) and @is_in_grid(block) {
    every bin in first..end {
      every k: Lane {
        @is_worst(block, @columns[bin], patches[bin - first], result, k)
      }
    }
  }

  bins = @columns[first..end]
  if @rough_lanes(line) >= lanes_worth_the_formula {
    @estimate_cells(block, bins, proof_only(none), cells, edit patches, (squares, cell) => {
      @terms.intensities(squares, term_of(cell))
    })

    prove every bin in first..end {
      every k: Lane {
        if @is_sound() and @is_in_grid(block) {
          @is_worst(block, @columns[bin], patches[bin - first], batch.no_margins, k)
        }
      }
    } by {
      formula_bounds_patch(self, block, @columns[bin], patches[bin - first], k)
    }

    return batch.no_margins
  }

  @estimate_cells(block, bins, proof_only(some(line)), cells, edit patches, (squares, cell) => {
    softness_term = term_of(cell)
    by_lane(k => line.estimate(k, squares[k], softness_term))
  })

  prove every bin in first..end {
    every k: Lane {
      if @serves(line, first, end) and @is_in_grid(block) {
        @is_worst(block, @columns[bin], patches[bin - first], line.margins(), k)
      }
    }
  } by {
    line_bounds_patch(self, block, first, bin, end, line, patches[bin - first], k)
  }

  line.margins()
}

pub spec fn Scene.is_in_grid(self, block: Block) -> Bool {
  every cell: Cell {
    if block.has(@belt.rows, cell) { @model.grid.has_cell(cell) }
  }
}

// A patch takes a few cells from each of many rows, which is hard for the processor to foresee. So
// it asks for those that are this far east, for later patches. That saves about 2% of the time.
const cells_ahead = 128

// This is the loop over every cell. `intensities` is given a cell's X² and its softness.
simd fn Scene.estimate_cells<T: Plain>(
  self,
  block: Block,
  bins: [Bin],
  line: ProofOnly<Line?>,
  cells: [T],
  edit patches: [Worst],
  intensities: fn(Lanes, T) -> Lanes,
) {
  require patches.size >= bins.size
  proved require every index, cell in cells {
    every squares: Lanes, k: Lane {
      if intensities(squares, cell) returns here {
        identical(here[k], @measure(line, k, squares[k], index))
      }
    }
  }

  claim patches.size == old patches.size
  claim every number, bin in bins { @is_measured(block, bin, line, patches[number]) }

  simd512.enable()
  (rows, columns, west) = (@rows[..], @terms.columns[..], @model.grid.columns.first)
  for number, bin in bins {
    var intensity = no_cells.intensity, nearest = no_cells.square
    for done, span in block.spans {
      invariant @is_from_patch(block, bin, line, intensity, nearest)

      (from, to) = (max(Int(span.column), bin.first_cell), min(Int(span.end), bin.end_cell))
      if from >= to { continue }
      row = rows[span.row]
      (offset, scale) = (by_lane(k => row.offset[k]), by_lane(k => row.scale[k]))
      across = columns[from - west..to - west]
      first_cell = span.first_cell + from - span.column
      ground = cells[first_cell..][..across.size]
      cells.prefetch(first_cell + cells_ahead)
      for at in 0..across.size {
        invariant @is_from_patch(block, bin, line, intensity, nearest)
        invariant every cell: Cell {
          if @has(block.spans[..done], bin, cell)
              or (span.has(@belt.rows, cell) and from <= cell.column < from + at) {
            @is_no_worse(line, cell, intensity, nearest)
          }
        }

        squares = by_lane(k => offset[k] + scale[k] * across[at][k])
        lower_to(edit nearest, squares)
        here = intensities(squares, ground[at])
        raise_to(edit intensity, here)

        spec this = Cell { row: @belt.rows[span.row], column: from + at, index: first_cell + at }
        prove every k: Lane { identical(squares[k], @square_at(this, k)) }
        prove identical(ground[at], cells[this.index])
        prove every k: Lane { identical(here[k], @measure_at(line, this, k)) }
        prove @is_no_worse(line, this, intensity, nearest)
      }
    }

    patches[number] = Worst { intensity, square: nearest }
  }
}

// The cells of one patch in one lane, side by side so that vectors can take several at once.
pub type Gathered {
  cells: ProofOnly<List<Cell>>,
  squares: List<F32>,
  softness_terms: List<F32>,
  intensities: List<F32>,
}

pub fn Gathered.new() -> Gathered {
  Gathered { cells: proof_only([]), squares: [], softness_terms: [], intensities: [] }
}

// Returns the highest intensity of a patch in one lane, by the formula itself.
pub fn Scene.strongest(self, block: Block, bin: Bin, lane: Lane, edit scratch: Gathered) -> F32 {
  claim @reaches(block, bin, result, lane)
  claim every cell: Cell {
    if @has(block.spans, bin, cell) { not (@terms.intensity_at(@model, cell, lane) > result) }
  }

  @gather(block, bin, lane, edit scratch)
  scratch.apply_formula(@terms, lane)
  prove every at, cell in scratch.cells {
    identical(scratch.intensities[at], @terms.intensity_at(@model, cell, lane))
  }

  var highest = F32.min_value()
  for at, intensity in scratch.intensities {
    invariant @reaches(block, bin, highest, lane)
      and every i in 0..at { not (scratch.intensities[i] > highest) }

    highest = greater(intensity, highest)
  }

  highest
}

inline fn Scene.gather(self, block: Block, bin: Bin, lane: Lane, edit patch: Gathered) {
  claim patch.is_from(self, block, bin, lane)
  claim every cell: Cell {
    if @has(block.spans, bin, cell) { patch.cells.has(cell) }
  }

  patch.cells = proof_only([])
  patch.squares.clear()
  patch.softness_terms.clear()
  for done, span in block.spans {
    invariant patch.is_from(self, block, bin, lane)

    row = @rows[span.row]
    (from, to) = (max(Int(span.column), bin.first_cell), min(Int(span.end), bin.end_cell))
    for column in from..to {
      invariant patch.is_from(self, block, bin, lane)
      invariant every cell: Cell {
        if @has(block.spans[..done], bin, cell)
            or (span.has(@belt.rows, cell) and from <= cell.column < column) {
          patch.cells.has(cell)
        }
      }

      index = span.first_cell + column - span.column
      across = @terms.columns[column - @model.grid.columns.first][lane]
      spec this = Cell { row: @belt.rows[span.row], column, index }
      patch.cells = proof_only(patch.cells + [this])
      patch.squares.push(row.offset[lane] + row.scale[lane] * across)
      patch.softness_terms.push(@model.softness_term(index))
    }
  }
}

simd fn Gathered.apply_formula(edit self, terms: Batch, lane: Lane) {
  require @softness_terms.size == @squares.size
  claim identical(self, Gathered { ..old self, intensities: @intensities })
    and @intensities.size == @squares.size
  claim every at, intensity in @intensities {
    identical(intensity, terms.intensity(lane, @squares[at], @softness_terms[at]))
  }

  @intensities.clear()
  for at in 0..@squares.size {
    @intensities.push(terms.intensity(lane, @squares[at], @softness_terms[at]))
  }
}
