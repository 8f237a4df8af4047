// Estimates the cells of a belt, and finds the worst of each patch (see tiling.stet).
import masks
import cpu/simd512
import ./batch {
  Batch, Bounds, Lane, Lanes, Line, Margins, RowTerms, by_lane, greater, lanes, lesser,
}
import ./shaking { Model }
import ./tiling { Belt, Block }
import ./view { Bin }

// The highest intensity, in hundredths, and the least X² of some cells.
pub data Worst { intensity: Lanes, square: Lanes }

pub const no_cells = Worst { intensity: [F32.min_value(); lanes], square: [F32.max_value(); lanes] }

pub inline fn Worst.take_in(edit self, intensity: Lanes, square: Lanes) {
  for k in 0..lanes { @intensity[k] = greater(intensity[k], @intensity[k]) }
  for k in 0..lanes { @square[k] = lesser(square[k], @square[k]) }
}

// What the patches of one belt are estimated from.
pub type Scene {
  pub readonly model: read Model,
  pub readonly terms: read Batch,
  pub readonly columns: [Bin],
  pub readonly belt: read Belt,
  rows: List<RowTerms>,
  offsets: Bounds,
  scales: Bounds,
}

pub simd fn Scene.new(model: Model, terms: Batch, columns: [Bin], belt: Belt) -> Scene {
  simd512.enable()
  rows = belt.rows.map(row => terms.row_terms(model.grid.latitude_at(F64(row) + 0.5)))
  var offsets = batch.no_bounds, scales = batch.no_bounds
  for row in rows {
    offsets.take_in(row.offset, row.offset)
    scales.take_in(row.scale, row.scale)
  }

  Scene { model, terms, columns, belt, rows, offsets, scales }
}

// Returns a line for the belt's cells in some column bins.
pub inline fn Scene.line_for(self, first: Size, end: Size) -> Line {
  var across = batch.no_bounds
  for bounds in @terms.bins[first..end] { across.take_in(bounds.least, bounds.most) }
  @terms.line_for(Bounds {
    least: by_lane(k => @offsets.least[k] + @scales.least[k] * across.least[k]),
    most: by_lane(k => @offsets.most[k] + @scales.most[k] * across.most[k]),
  })
}

// Counts the lanes that have an estimate, and where the line isn't good enough.
pub inline fn Scene.rough_lanes(self, line: Line) -> Int {
  (~masks.bitmask_x32(k => line.fits(k)) & u32((1 << @terms.count) - 1)).count_ones()
}

// If no line is good enough in this many lanes, using the formula in all is quicker than doubting.
const lanes_worth_the_formula = 6

// Finds the worst of the block's cells in each bin, whose intensity is only known to within the
// margins that it returns. `term_of` turns an item of `cells` into its softness term.
pub inline fn Scene.estimate<T: Plain>(
  self,
  block: Block,
  bins: [Bin],
  line: Line,
  cells: [T],
  term_of: fn(T) -> F32,
  edit patches: [Worst],
) -> Margins {
  if @rough_lanes(line) >= lanes_worth_the_formula {
    @estimate_cells(block, bins, cells, edit patches, (squares, cell) => {
      @terms.intensities(squares, term_of(cell))
    })

    return batch.no_margins
  }

  @estimate_cells(block, bins, cells, edit patches, (squares, cell) => {
    softness_term = term_of(cell)
    by_lane(k => line.estimate(k, squares[k], softness_term))
  })

  line.margins()
}

// This is the loop over every cell. `intensities` is given a cell's X² and its softness.
simd fn Scene.estimate_cells<T: Plain>(
  self,
  block: Block,
  bins: [Bin],
  cells: [T],
  edit patches: [Worst],
  intensities: fn(Lanes, T) -> Lanes,
) {
  require patches.size >= bins.size

  simd512.enable()
  (rows, columns, west) = (@rows[..], @terms.columns[..], @model.grid.columns.first)
  for number, bin in bins {
    var intensity = no_cells.intensity, nearest = no_cells.square
    for span in block.spans {
      (from, to) = (max(Int(span.column), bin.first_cell), min(Int(span.end), bin.end_cell))
      if from >= to { continue }
      row = rows[span.row]
      (offset, scale) = (by_lane(k => row.offset[k]), by_lane(k => row.scale[k]))
      across = columns[from - west..to - west]
      first_cell = span.first_cell + from - span.column
      ground = cells[first_cell..][..across.size]
      cells.prefetch(first_cell + 128)
      for at in 0..across.size {
        squares = by_lane(k => offset[k] + scale[k] * across[at][k])
        for k in 0..lanes { nearest[k] = lesser(squares[k], nearest[k]) }
        here = intensities(squares, ground[at])
        for k in 0..lanes { intensity[k] = greater(here[k], intensity[k]) }
      }
    }

    patches[number] = Worst { intensity, square: nearest }
  }
}

// The cells of one patch in one lane, side by side so that vectors can take several at once.
pub type Gathered { squares: List<F32>, softness_terms: List<F32>, intensities: List<F32> }

pub fn Gathered.new() -> Gathered {
  Gathered { squares: [], softness_terms: [], intensities: [] }
}

// Returns the highest intensity of a patch in one lane, by the formula itself.
pub fn Scene.strongest(self, block: Block, bin: Bin, lane: Lane, edit scratch: Gathered) -> F32 {
  @gather(block, bin, lane, edit scratch)
  scratch.apply_formula(@terms, lane)
  var highest = F32.min_value()
  for intensity in scratch.intensities { highest = greater(intensity, highest) }
  highest
}

inline fn Scene.gather(self, block: Block, bin: Bin, lane: Lane, edit cells: Gathered) {
  cells.squares.clear()
  cells.softness_terms.clear()
  for span in block.spans {
    row = @rows[span.row]
    for column in max(Int(span.column), bin.first_cell)..min(Int(span.end), bin.end_cell) {
      across = @terms.columns[column - @model.grid.columns.first][lane]
      cells.squares.push(row.offset[lane] + row.scale[lane] * across)
      cells.softness_terms.push(@model.softness_term(span.first_cell + column - span.column))
    }
  }
}

simd fn Gathered.apply_formula(edit self, terms: Batch, lane: Lane) {
  require @softness_terms.size == @squares.size

  @intensities.clear()
  for at in 0..@squares.size {
    @intensities.push(terms.intensity(lane, @squares[at], @softness_terms[at]))
  }
}
