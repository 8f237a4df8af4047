// Estimates the intensity and the arrival at every cell of a zone, for a batch of bulletins at
// once, and keeps the worst in each region and in each pixel.
//
// A cell's arrival is kept as X², which orders cells in the same way, until it's reported. Its
// intensity comes from a line that's fitted to the formula for the few pixels around it. Where the
// line's error could change what's reported, the patch is done again with the formula itself, so
// the results are always exactly the formula's.
import masks
import cpu/simd512
import ./batch {
  Batch, Bounds, Lane, Lanes, Line, RowTerms, by_lane, greater, lanes, lesser, unbounded,
}
import ./grid { Position }
import ./shaking { Forecast, Model }
import ./tiling { Belt, Block, Span, Tiling, Zone }
import ./view { Bin }

// The highest intensity, in hundredths, and the least X² of some cells.
data Worst { intensity: Lanes, square: Lanes }

const no_cells = Worst { intensity: [F32.min_value(); lanes], square: [F32.max_value(); lanes] }

// What a pixel shows. Its high four bits are its band of countdowns, and its low four are its
// level, both counted from 1. A pixel with no cells is 0.
pub type Shade = u8

// A level is half a degree of intensity, since each class begins at a multiple of that.
pub const level_hundredths = 50
const top_level = 13

inline fn level_of(hundredths: F32) -> F32 {
  lesser(greater((hundredths * 0.02).floor(), 0.0), F32(top_level))
}

// The results for one zone.
pub type Swept { regions: List<Worst>, shades: List<u8> }

pub fn Swept.empty() -> Swept { Swept { regions: [], shades: [] } }

// Returns the shades of a belt's pixels, from its left, and then at least `spare` other bytes.
pub fn Swept.shades_of(self, zone: Zone, belt: Belt, lane: Lane) -> [Shade] {
  @shades[start_of(zone, belt, lane)..]
}

// Shades are stored and read several at a time, so each lane's are followed by some room.
const spare = 32

fn start_of(zone: Zone, belt: Belt, lane: Int) -> Int {
  lane * (zone.pixels + spare) + belt.first_pixel
}

// Returns a forecast for each of the grid's regions, given the results for all the zones.
pub fn forecasts(
  model: Model,
  tiles: Tiling,
  terms: Batch,
  zones: [Swept],
  lane: Lane,
) -> List<Forecast> {
  // Every region has a cell, which replaces these.
  var all = List.filled(model.grid.regions.size, Forecast {
    intensity: i32.min_value(),
    arrival: Int.max_value(),
  })

  for z, swept in zones {
    for at, worst in swept.regions {
      edit forecast = all[tiles.zones[z].regions[at]]
      forecast.intensity = max(forecast.intensity, shaking.nearest_whole(worst.intensity[lane]))
      forecast.arrival = min(forecast.arrival, terms.sources[lane].arrival(worst.square[lane]))
    }
  }

  all
}

// A patch whose highest intensity in one lane may be more than was recorded, though under `limit`.
data Doubt { belt: u32, block: u32, bin: u16, lane: u8, is_level_in_doubt: Bool, limit: F32 }

// What's been found so far. Intensities here are whole, and never more than the true ones.
data Findings {
  regions: List<Worst>,
  bins: List<Worst>,  // For each of the belt's column bins, with its intensity as a level.
  first_bin: Size,
  doubts: List<Doubt>,
}

// This reuses the memory of the zone's results for an earlier batch, if it's given them.
pub fn zone(
  model: Model,
  columns: [Bin],
  area: Zone,
  terms: Batch,
  take earlier: Swept = Swept.empty(),
) -> Swept {
  var found = Findings {
    regions: List.filled(area.regions.size, no_cells),
    bins: [],
    first_bin: 0,
    doubts: [],
  }

  var shades = take earlier.shades
  shades.grow_to(terms.count * (area.pixels + spare), 0)
  rows = area.belts.map(
    belt => belt.rows.map(row => terms.row_terms(model.grid.latitude_at(F64(row) + 0.5)))
  )
  for at, belt in area.belts {
    found.first_bin = columns.partition_point(bin => bin.first_pixel < belt.left)
    bins = columns[
      found.first_bin..columns.partition_point(bin => bin.first_pixel < belt.left + belt.width)
    ]
    found.bins.grow_to(bins.size, no_cells)
    scene = Scene { terms, rows: rows[at], columns, first_column: model.grid.columns.first }
    match model.grid.softness {
      :narrow(narrow) => {
        // An array of this size needs no guard in the loop over cells.
        var by_byte = [F32(0); 256]
        by_byte.copy_from(model.softness_terms)
        scene.sweep(belt, at, narrow.low_bytes, byte => by_byte[byte], edit found)
      }
      :hundredths(values) =>
        scene.sweep(belt, at, values, value => model.softness_terms[value], edit found)
      :floats(_) => scene.sweep(belt, at, model.softness_terms, term => term, edit found)
    }

    store_shades(bins, edit found.bins, terms, area.pixels + spare, edit shades[belt.first_pixel..])
  }

  var swept = Swept { regions: take found.regions, shades }
  swept.settle(found.doubts, model, columns, area, terms, rows)
  swept
}

// Estimates the doubtful patches again, by the formula itself.
fn Swept.settle(
  edit self,
  doubts: [Doubt],
  model: Model,
  columns: [Bin],
  area: Zone,
  terms: Batch,
  rows: [List<RowTerms>],
) {
  var squares = List<F32>(), softness_terms = List<F32>()
  for doubt in reverse doubts {
    belt = area.belts[doubt.belt]
    block = belt.blocks[doubt.block]
    edit highest = @regions[block.region].intensity[doubt.lane]

    // Most doubts about a region have been settled by a stronger patch since.
    if not doubt.is_level_in_doubt and doubt.limit < highest + 1.0 { continue }

    bin = columns[doubt.bin]
    squares.clear()
    softness_terms.clear()
    for span in block.spans {
      row = rows[doubt.belt][span.row]
      for column in max(span.column, bin.first_cell)..min(span.end, bin.end_cell) {
        across = terms.columns[column - model.grid.columns.first][doubt.lane]
        squares.push(row.offset[doubt.lane] + row.scale[doubt.lane] * across)
        softness_terms.push(model.softness_term(span.first_cell + column - span.column))
      }
    }

    intensity = terms.sources[doubt.lane].strongest(squares, softness_terms)
    highest = greater(highest, F32(intensity))
    level = u8((Int(intensity) / level_hundredths).clamp(0, top_level) + 1)
    edit shades = @shades[start_of(area, belt, doubt.lane)..]
    for edit shade in shades[bin.first_pixel - belt.left..bin.end_pixel - belt.left] {
      shade = max(shade, (shade & 0xf0) | level)
    }
  }
}

// What the patches of one belt are estimated from.
data Scene { terms: read Batch, rows: [RowTerms], columns: [Bin], first_column: Position }

// One line serves this many column bins, if that keeps its error within tolerance.
const bins_per_line = 4
const tolerance_hundredths = F32(0.5)

// If no line is good enough in this many lanes, using the formula in all is quicker than doubting.
const lanes_worth_the_formula = 6

simd fn Scene.sweep<T: Plain>(
  self,
  belt: Belt,
  number: Int,
  cells: [T],
  term_of: fn(T) -> F32,
  edit found: Findings,
) {
  simd512.enable()
  var offsets = batch.no_bounds, scales = batch.no_bounds
  for row in @rows {
    offsets.take_in(row.offset, row.offset)
    scales.take_in(row.scale, row.scale)
  }

  var patches = [no_cells; bins_per_line]
  in_use = u32((1 << @terms.count) - 1)
  for at, block in belt.blocks {
    var region = found.regions[block.region], first = block.first_bin, count = bins_per_line
    while first < block.end_bin {
      end = min(first + count, block.end_bin)
      var across = batch.no_bounds
      for bounds in @terms.bins[first..end] { across.take_in(bounds.least, bounds.most) }
      line = @terms.line_for(Bounds {
        least: by_lane(k => offsets.least[k] + scales.least[k] * across.least[k]),
        most: by_lane(k => offsets.most[k] + scales.most[k] * across.most[k]),
      })

      too_rough = masks.bitmask_x32(k => line.error[k] > tolerance_hundredths) & in_use
      if count > 1 and too_rough != 0 {
        count /= 2
        continue
      }

      // These are added to a patch's intensity to bound it. The half makes rounding down the same
      // as rounding to the nearest.
      var below = [F32(0.5); lanes], above = [F32(0.5); lanes]
      bins = @columns[first..end]
      if too_rough.count_ones() >= lanes_worth_the_formula {
        @estimate_patches(block.spans, bins, cells, edit patches, (squares, cell) => {
          @terms.intensities(squares, term_of(cell))
        })
      } else {
        error =
          by_lane(k => if line.error[k] > tolerance_hundredths { unbounded } else { line.error[k] })
        below = by_lane(k => line.intercept[k] + 0.5 - error[k])
        above = by_lane(k => line.intercept[k] + 0.5 + error[k])
        @estimate_patches(block.spans, bins, cells, edit patches, (squares, cell) => {
          softness_term = term_of(cell)
          by_lane(k => line.slope[k].mul_add(squares[k], softness_term))
        })
      }

      for bin in first..end {
        patch = patches[bin - first]
        sure = by_lane(k => (patch.intensity[k] + below[k]).floor())
        limit = by_lane(k => patch.intensity[k] + above[k])
        level = by_lane(k => level_of(patch.intensity[k] + below[k]))
        region.take_in(sure, patch.square)
        found.bins[bin - found.first_bin].take_in(level, patch.square)

        for_level =
          masks.bitmask_x32(k => lesser(limit[k] * 0.02, F32(top_level)) >= level[k] + 1.0)
        var doubted =
          (for_level | masks.bitmask_x32(k => limit[k] >= region.intensity[k] + 1.0)) & in_use
        while doubted != 0 {
          lane = doubted.trailing_zeros()
          found.doubts.push(Doubt {
            belt: u32(number),
            block: u32(at),
            bin: u16(bin),
            lane: u8(lane),
            is_level_in_doubt: (for_level >> lane) & 1 == 1,
            limit: limit[lane],
          })

          doubted &= doubted - 1
        }
      }

      (first, count) = (end, min(2 * count, bins_per_line))
    }

    found.regions[block.region] = region
  }
}

inline fn Worst.take_in(edit self, intensity: Lanes, square: Lanes) {
  for k in 0..lanes { @intensity[k] = greater(@intensity[k], intensity[k]) }
  for k in 0..lanes { @square[k] = lesser(@square[k], square[k]) }
}

// This is the loop over every cell. `intensities` is given a cell's X² and its softness.
simd fn Scene.estimate_patches<T: Plain>(
  self,
  spans: [Span],
  bins: [Bin],
  cells: [T],
  edit patches: [Worst],
  intensities: fn(Lanes, T) -> Lanes,
) {
  require patches.size >= bins.size

  simd512.enable()
  (rows, columns, west) = (@rows, @terms.columns[..], @first_column)
  for number, bin in bins {
    var intensity = no_cells.intensity, nearest = no_cells.square
    for span in spans {
      (from, to) = (max(Int(span.column), bin.first_cell), min(Int(span.end), bin.end_cell))
      if from >= to { continue }
      row = rows[span.row]
      (offset, scale) = (by_lane(k => row.offset[k]), by_lane(k => row.scale[k]))
      across = columns[from - west..to - west]
      first_cell = span.first_cell + from - span.column
      ground = cells[first_cell..][..across.size]
      cells.prefetch(first_cell + 128)
      for at in 0..across.size {
        squares = by_lane(k => offset[k] + scale[k] * across[at][k])
        for k in 0..lanes { nearest[k] = lesser(nearest[k], squares[k]) }
        here = intensities(squares, ground[at])
        for k in 0..lanes { intensity[k] = greater(intensity[k], here[k]) }
      }
    }

    patches[number] = Worst { intensity, square: nearest }
  }
}

// Writes a belt's shades for each lane, `stride` apart, and clears `found` for the next belt.
simd fn store_shades(
  bins: [Bin],
  edit found: [Worst],
  terms: Batch,
  stride: Size,
  edit shades: [Shade],
) {
  simd512.enable()
  var four = [u32(0); lanes], pixels = 0
  for at, bin in bins {
    worst = found[at]
    var value = by_lane(k => worst.intensity[k] + 17.0)
    for starts in terms.band_starts {
      for k in 0..lanes {
        value[k] = if worst.square[k] >= starts[k] { value[k] + 16.0 } else { value[k] }
      }
    }

    shade = by_lane(k => u32(value[k].to_int_clamped(0, 255)))
    found[at] = no_cells
    for _ in bin.first_pixel..bin.end_pixel {
      for k in 0..lanes { four[k] = (four[k] >> 8) | (shade[k] <<% 24) }
      pixels += 1
      if pixels % 4 == 0 {
        for k in 0..terms.count { shades.store_le32(k * stride + pixels - 4, four[k]) }
      }
    }
  }

  left_over = pixels % 4
  if left_over == 0 { return }
  for k in 0..terms.count {
    shades.store_le32(k * stride + pixels - left_over, four[k] >> (32 - 8 * left_over))
  }
}
