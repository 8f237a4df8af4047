// Estimates the cells of a belt, and finds the worst of each patch (see tiling.stet).
import masks
import cpu/simd512
import ./batch {
  Batch, Bounds, Lane, Lanes, Line, Margins, RowTerms, by_lane, greater, lanes, lesser,
}
import ./grid { Cell }
import ./shaking { Model }
import ./tiling { Belt, Block, Span }
import ./view { Bin }

// The highest intensity, in hundredths, and the least X² of some cells.
pub data Worst { intensity: Lanes, square: Lanes }

pub const no_cells = Worst { intensity: [F32.min_value(); lanes], square: [F32.max_value(); lanes] }

pub inline fn Worst.take_in(edit self, intensity: Lanes, square: Lanes) {
  claim every k: Lane {
    identical(@intensity[k], greater(intensity[k], (old self).intensity[k]))
      and identical(@square[k], lesser(square[k], (old self).square[k]))
  }

  for k in 0..lanes { @intensity[k] = greater(intensity[k], @intensity[k]) }
  for k in 0..lanes { @square[k] = lesser(square[k], @square[k]) }
}

// What the patches of one belt are estimated from.
pub type Scene {
  pub readonly model: read Model,
  pub readonly terms: read Batch,
  pub readonly columns: [Bin],
  pub readonly belt: read Belt,
  rows: List<RowTerms>,
  offsets: Bounds,
  scales: Bounds,
}
  claim @rows.size == @belt.rows.size
  claim every at, row in @rows { identical(row, @terms.row_at(@model, @belt.rows[at])) }
  claim if @terms.is_sound(@model) { are_bounds_of(@offsets, @scales, @rows) }

spec fn are_bounds_of(offsets: Bounds, scales: Bounds, rows: [RowTerms]) -> Bool {
  every k: Lane {
    offsets.is_from(k, -1e9) and scales.is_from(k, -1e9) and every row in rows {
      offsets.has(k, row.offset[k]) and scales.has(k, row.scale[k])
    }
  }
}

pub spec fn Scene.is_sound(self) -> Bool {
  @terms.is_sound(@model) and @terms.has_bounds_of(@model, @columns)
}

spec fn Scene.square_at(self, cell: Cell, k: Lane) -> F32 { @terms.square_at(@model, cell, k) }

// Whether the cell is in the patch that these spans have in the bin.
pub spec fn Scene.has(self, spans: [Span], bin: Bin, cell: Cell) -> Bool {
  bin.has(cell.column) and any span in spans { span.has(@belt.rows, cell) }
}

pub simd fn Scene.new(model: Model, terms: Batch, columns: [Bin], belt: Belt) -> Scene {
  simd512.enable()
  rows = belt.rows.map(row => terms.row_terms(model.grid.latitude_at(F64(row) + 0.5)))
  prove every at, row in rows { identical(row, terms.row_at(model, belt.rows[at])) }
  var offsets = batch.no_bounds, scales = batch.no_bounds
  for at, row in rows {
    invariant if terms.is_sound(model) { are_bounds_of(offsets, scales, rows[..at]) }

    offsets.take_in(row.offset, row.offset)
    scales.take_in(row.scale, row.scale)
  }

  Scene { model, terms, columns, belt, rows, offsets, scales }
}

// Returns a line for the belt's cells in some column bins.
pub inline fn Scene.line_for(self, first: Size, end: Size) -> Line {
  require end <= @terms.bins.size
  claim if @is_sound() { @serves(result, first, end) }

  var across = batch.no_bounds
  for at in first..end {
    invariant if @is_sound() {
      every k: Lane {
        across.is_from(k, 0.0) and every i in first..at {
          across.least[k] <= @terms.bins[i].least[k] and @terms.bins[i].most[k] <= across.most[k]
        }
      }
    }

    across.take_in(@terms.bins[at].least, @terms.bins[at].most)
  }

  squares = Bounds {
    least: by_lane(k => @offsets.least[k] + @scales.least[k] * across.least[k]),
    most: by_lane(k => @offsets.most[k] + @scales.most[k] * across.most[k]),
  }

  prove every cell: Cell, k: Lane {
    if @is_sound() and @is_in_run(cell, first, end) {
      across.has(k, @terms.column_at(@model, cell.column, k))
    }
  }

  prove every cell: Cell, k: Lane {
    if @is_sound() and @is_in_run(cell, first, end) { squares.has(k, @square_at(cell, k)) }
  } by {
    square_is_within(
      @offsets,
      @scales,
      across,
      k,
      @terms.row_at(@model, cell.row),
      @terms.column_at(@model, cell.column, k),
    )
  }

  prove every k: Lane {
    if @is_sound() { squares.most[k] <= 1e20 }
  } by {
    square_is_small(@offsets, @scales, across, k)
  }

  @terms.line_for(squares)
}

spec fn Scene.is_in_run(self, cell: Cell, first: Int, end: Int) -> Bool {
  @model.grid.has_cell(cell)
    and @belt.rows.has(cell.row)
    and any at, bin in @columns { first <= at < end and bin.has(cell.column) }
}

pub spec fn Scene.serves(self, line: Line, first: Int, end: Int) -> Bool {
  opaque
  every k: Lane {
    line.margins().below[k] <= 1e9 and every cell: Cell {
      if @is_in_run(cell, first, end) { @terms.is_near(line, @model, cell, k) }
    }
  }
}

proof fn square_is_small(offsets: Bounds, scales: Bounds, across: Bounds, k: Lane) {
  require offsets.is_from(k, -1e9) and scales.is_from(k, -1e9) and across.is_from(k, 0.0)
  claim offsets.most[k] + scales.most[k] * across.most[k] <= 1e20
}

// Rounding never reverses the order of two products or two sums.
proof fn square_is_within(
  offsets: Bounds,
  scales: Bounds,
  across: Bounds,
  k: Lane,
  row: RowTerms,
  column: F32,
) {
  require offsets.is_from(k, -1e9) and offsets.has(k, row.offset[k])
  require scales.is_from(k, -1e9) and scales.has(k, row.scale[k]) and row.scale[k] >= 0.0
  require across.is_from(k, 0.0) and across.has(k, column)
  claim offsets.least[k] + scales.least[k] * across.least[k]
    <= row.offset[k] + row.scale[k] * column
  claim row.offset[k] + row.scale[k] * column <= offsets.most[k] + scales.most[k] * across.most[k]

  prove scales.least[k] * across.least[k] <= row.scale[k] * across.least[k] <= row.scale[k] * column
  prove row.scale[k] * column <= scales.most[k] * across.most[k]
}

// Counts the lanes that have an estimate, and where the line isn't good enough.
pub inline fn Scene.rough_lanes(self, line: Line) -> Int {
  (~masks.bitmask_x32(k => line.fits(k)) & u32((1 << @terms.count) - 1)).count_ones()
}

// If no line is good enough in this many lanes, using the formula in all is quicker than doubting.
const lanes_worth_the_formula = 6

// Finds the worst of the block's cells in each bin, whose intensity is only known to within the
// margins that it returns. `term_of` turns an item of `cells` into its softness term.
pub inline fn Scene.estimate<T: Plain>(
  self,
  block: Block,
  bins: [Bin],
  line: Line,
  cells: [T],
  term_of: fn(T) -> F32,
  edit patches: [Worst],
) -> Margins {
  if @rough_lanes(line) >= lanes_worth_the_formula {
    @estimate_cells(block, bins, cells, edit patches, (squares, cell) => {
      @terms.intensities(squares, term_of(cell))
    })

    return batch.no_margins
  }

  @estimate_cells(block, bins, cells, edit patches, (squares, cell) => {
    softness_term = term_of(cell)
    by_lane(k => line.estimate(k, squares[k], softness_term))
  })

  line.margins()
}

// This is the loop over every cell. `intensities` is given a cell's X² and its softness.
simd fn Scene.estimate_cells<T: Plain>(
  self,
  block: Block,
  bins: [Bin],
  cells: [T],
  edit patches: [Worst],
  intensities: fn(Lanes, T) -> Lanes,
) {
  require patches.size >= bins.size

  simd512.enable()
  (rows, columns, west) = (@rows[..], @terms.columns[..], @model.grid.columns.first)
  for number, bin in bins {
    var intensity = no_cells.intensity, nearest = no_cells.square
    for span in block.spans {
      (from, to) = (max(Int(span.column), bin.first_cell), min(Int(span.end), bin.end_cell))
      if from >= to { continue }
      row = rows[span.row]
      (offset, scale) = (by_lane(k => row.offset[k]), by_lane(k => row.scale[k]))
      across = columns[from - west..to - west]
      first_cell = span.first_cell + from - span.column
      ground = cells[first_cell..][..across.size]
      cells.prefetch(first_cell + 128)
      for at in 0..across.size {
        squares = by_lane(k => offset[k] + scale[k] * across[at][k])
        for k in 0..lanes { nearest[k] = lesser(squares[k], nearest[k]) }
        here = intensities(squares, ground[at])
        for k in 0..lanes { intensity[k] = greater(here[k], intensity[k]) }
      }
    }

    patches[number] = Worst { intensity, square: nearest }
  }
}

// The cells of one patch in one lane, side by side so that vectors can take several at once.
pub type Gathered { squares: List<F32>, softness_terms: List<F32>, intensities: List<F32> }

pub fn Gathered.new() -> Gathered {
  Gathered { squares: [], softness_terms: [], intensities: [] }
}

// Returns the highest intensity of a patch in one lane, by the formula itself.
pub fn Scene.strongest(self, block: Block, bin: Bin, lane: Lane, edit scratch: Gathered) -> F32 {
  @gather(block, bin, lane, edit scratch)
  scratch.apply_formula(@terms, lane)
  var highest = F32.min_value()
  for intensity in scratch.intensities { highest = greater(intensity, highest) }
  highest
}

inline fn Scene.gather(self, block: Block, bin: Bin, lane: Lane, edit cells: Gathered) {
  cells.squares.clear()
  cells.softness_terms.clear()
  for span in block.spans {
    row = @rows[span.row]
    for column in max(Int(span.column), bin.first_cell)..min(Int(span.end), bin.end_cell) {
      across = @terms.columns[column - @model.grid.columns.first][lane]
      cells.squares.push(row.offset[lane] + row.scale[lane] * across)
      cells.softness_terms.push(@model.softness_term(span.first_cell + column - span.column))
    }
  }
}

simd fn Gathered.apply_formula(edit self, terms: Batch, lane: Lane) {
  require @softness_terms.size == @squares.size

  @intensities.clear()
  for at in 0..@squares.size {
    @intensities.push(terms.intensity(lane, @squares[at], @softness_terms[at]))
  }
}
