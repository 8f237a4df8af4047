// The intensity's formula, and its terms for up to 32 estimates, one in each lane of a vector.
//
// Every term is the very number that plain_f32.tests gets for one estimate by itself.
import masks
import parallel
import cpu/simd512
import ./bulletins { Bulletin, Quake, estimates_in }
import ./countdown
import ./grid { Cell }
import ./palette
import ./shaking { Model, Source, earth_radius_km, fast_log2, haversine }
import ./softness
import ./view { Bin }

pub const lanes = 32
pub type Lane = Int where 0 <= it < lanes
pub type Lanes = [F32; lanes]

pub inline fn by_lane<T: Plain>(value: fn(Lane) -> T) -> [T; lanes] {
  var values = [value(0); lanes]
  for k in 0..lanes { values[k] = value(k) }
  values
}

// Unlike `min` and `max`, these don't look for NaN, so each is one instruction. They return `b` if
// either is NaN.
pub inline fn lesser(a: F32, b: F32) -> F32 {
  if a < b { a } else { b }
}

pub inline fn greater(a: F32, b: F32) -> F32 {
  if a > b { a } else { b }
}

pub data Bounds { least: Lanes, most: Lanes }

// Bounds are only taken of terms that are never negative.
pub const no_bounds = Bounds { least: [F32.max_value(); lanes], most: [0.0; lanes] }

pub spec fn Bounds.has(self, k: Lane, value: F32) -> Bool { @least[k] <= value <= @most[k] }

// The bounds are numbers, and are small enough to multiply.
pub spec fn Bounds.is_from(self, k: Lane, lowest: F32) -> Bool {
  lowest <= @least[k] and 0.0 <= @most[k] <= 1e9
}

pub inline fn Bounds.take_in(edit self, least: Lanes, most: Lanes) {
  claim every k: Lane {
    identical(@least[k], lesser((old self).least[k], least[k]))
      and identical(@most[k], greater((old self).most[k], most[k]))
  }

  for k in 0..lanes { @least[k] = lesser(@least[k], least[k]) }
  for k in 0..lanes { @most[k] = greater(@most[k], most[k]) }
}

// In a row, X² is `offset + scale * column_term`.
pub data RowTerms { offset: Lanes, scale: Lanes }

// The least X² of each band of countdowns after the first.
pub type BandStarts = [Lanes; later_bands]
const later_bands = palette.Band.all.size - 1

pub type Batch {
  pub readonly count: Size,  // The lanes after these repeat the last estimate.
  pub readonly sources: [Source; lanes],
  pub readonly columns: List<Lanes>,  // The term of each column, from the grid's first.
  pub readonly bins: List<Bounds>,    // Those of each of the view's column bins.
  pub readonly band_starts: BandStarts,
  base: Lanes,
  near_km: Lanes,
  largest_softness_term: F32,  // The most that any ground could add or take away, in hundredths.
  latitudes: Angles,
  latitude_cosines: [F64; lanes],
  depths: [F64; lanes],
  longitudes: ProofOnly<Angles>,  // Those that `columns` were worked out from.
}

// The lane's terms come from this earthquake's size and place, and each column's from its own.
pub spec fn Batch.has_estimate(self, lane: Int, model: Model, quake: Quake) -> Bool {
  opaque
  source = Source.new(model.config, quake)
  0 <= lane < min(@count, lanes)
    and identical(@sources[lane], source)
    and identical(@base[lane], source.base)
    and identical(@near_km[lane], source.near_km)
    and @depths[lane] == quake.depth_km
    and @latitudes.degrees[lane] == quake.latitude
    and identical(@latitude_cosines, cosines_of(@latitudes.degrees))
    and @longitudes.degrees[lane] == quake.longitude
    and are_columns_of(@columns, model, @longitudes)
}

spec fn are_columns_of(columns: [Lanes], model: Model, longitudes: Angles) -> Bool {
  opaque
  every at, terms in columns {
    center = F64(model.grid.columns.first + at) + 0.5
    identical(terms, column_terms(longitudes, model.grid.longitude_at(center)))
  }
}

pub fn Batch.new(model: Model, bins: [Bin], script: [Bulletin]) -> Batch {
  claim every i, bulletin in script {
    if bulletin.news is :estimate(quake) {
      result.has_estimate(estimates_in(script[..i]), model, quake)
    }
  }

  claim if result.is_sound(model) { result.has_bounds_of(model, bins) }

  estimates = estimates_of(script)
  if not (1 <= estimates.size <= lanes) { panic("the script was cut into batches") }
  issued = by_lane(k => estimates[min(k, estimates.size - 1)])
  quakes = by_lane(k => issued[k].1)
  sources = by_lane(k => Source.new(model.config, quakes[k]))
  prove every i, bulletin in script {
    if bulletin.news is :estimate(quake) {
      estimates_in(script[..i]) < estimates.size
        and identical(quakes[estimates_in(script[..i])], quake)
    }
  }

  var band_starts = [[F32(0); lanes]; later_bands]
  for band, edit starts in band_starts {
    starts = by_lane(k => first_square_after(band, issued[k].0, sources[k]))
  }

  latitudes = Angles.new(by_lane(k => F64(quakes[k].latitude)))
  longitudes = Angles.new(by_lane(k => F64(quakes[k].longitude)))
  west = model.grid.columns.first
  columns = columns_of(model, longitudes)
  Batch {
    count: estimates.size,
    sources,
    bins: parallel.map(bins, bin => bounds_of(columns[bin.first_cell - west..bin.end_cell - west])),
    columns,
    band_starts,
    base: by_lane(k => sources[k].base),
    near_km: by_lane(k => sources[k].near_km),
    largest_softness_term: F32(100.0 * softness.largest_log10 * model.config.fading.softness),
    latitudes,
    latitude_cosines: cosines_of(latitudes.degrees),
    depths: by_lane(k => F64(quakes[k].depth_km)),
    longitudes: proof_only(longitudes),
  }
}

fn cosines_of(degrees: [F64; lanes]) -> [F64; lanes] { by_lane(k => degrees[k].to_radians().cos()) }

fn columns_of(model: Model, longitudes: Angles) -> List<Lanes> {
  claim are_columns_of(result, model, longitudes)

  west = model.grid.columns.first
  parallel.filled_by(model.grid.columns.last + 1 - west, k => {
    column_terms(longitudes, model.grid.longitude_at(F64(west + k) + 0.5))
  })
}

// Returns each estimate, with the time of its bulletin.
fn estimates_of(script: [Bulletin]) -> List<(Int, Quake)> {
  claim has_estimates(result, script, script.size)

  var estimates = List<(Int, Quake)>()
  for at, bulletin in script {
    invariant estimates.size == estimates_in(script[..at]) and has_estimates(estimates, script, at)

    if bulletin.news is :estimate(quake) { estimates.push((bulletin.time, quake)) }
  }

  estimates
}

spec fn has_estimates(estimates: [(Int, Quake)], script: [Bulletin], end: Int) -> Bool {
  every i, bulletin in script {
    if i < end and bulletin.news is :estimate(quake) {
      estimates.get(estimates_in(script[..i])) is some((_, found)) and identical(found, quake)
    }
  }
}

// Returns the least X² whose countdown is in a later band than this, or else one that's more than
// the Earth's diameter. Floats that aren't negative are in the same order as their bits.
fn first_square_after(band: Int, now: Int, source: Source) -> F32 {
  var low: u32 = 0, high = F32(2e8).bits()
  while low < high {
    middle = (low + high) / 2
    arrival = source.arrival(F32.from_bits(middle))
    if Int(palette.band_of(countdown.at(now, arrival))) > band {
      high = middle
    } else {
      low = middle + 1
    }
  }

  F32.from_bits(low)
}

// An angle for each lane, with the sine and the cosine of its half.
data Angles { degrees: [F64; lanes], sines: [F64; lanes], cosines: [F64; lanes] }

fn Angles.new(degrees: [F64; lanes]) -> Angles {
  claim identical(result.degrees, degrees)

  halves = by_lane(k => (degrees[k] / 2.0).to_radians())
  Angles { degrees, sines: by_lane(k => halves[k].sin()), cosines: by_lane(k => halves[k].cos()) }
}

// Returns `term` of the haversine of the angle from each lane's to `degrees`. `term` must never
// fall as that rises.
//
// The sine of a difference is quick to find from those of its parts, and is within 1e-14 of the
// plain one. It's used when that's too little to change the 32-bit term, which is nearly always.
inline fn Angles.terms(self, degrees: F64, term: fn(Lane, F64) -> F32) -> Lanes {
  half = (degrees / 2.0).to_radians()
  (sine, cosine) = (half.sin(), half.cos())
  sines = by_lane(k => (sine * @cosines[k] - cosine * @sines[k]).abs())
  low = by_lane(k => term(k, (sines[k] - 1e-14) * (sines[k] - 1e-14).abs()))
  high = by_lane(k => term(k, (sines[k] + 1e-14) * (sines[k] + 1e-14)))
  if masks.bitmask_x32(k => low[k] != high[k]) == 0 { return high }
  by_lane(k => term(k, haversine(degrees - @degrees[k])))
}

simd fn column_terms(longitudes: Angles, longitude: F64) -> Lanes {
  simd512.enable()
  longitudes.terms(longitude, (_, across) => F32(across))
}

simd fn bounds_of(columns: [Lanes]) -> Bounds {
  claim if are_fractions(columns) {
    every k: Lane {
      result.is_from(k, 0.0) and every terms in columns { result.has(k, terms[k]) }
    }
  }

  var bounds = no_bounds
  for terms in columns { bounds.take_in(terms, terms) }
  bounds
}

pub simd fn Batch.row_terms(self, latitude: F64) -> RowTerms {
  simd512.enable()
  radii = by_lane(k => 4.0 * earth_radius_km * (earth_radius_km - @depths[k]))
  cosine = latitude.to_radians().cos()
  RowTerms {
    offset: @latitudes.terms(latitude, (k, down) => F32(@depths[k] * @depths[k] + radii[k] * down)),
    scale: by_lane(k => F32(radii[k] * cosine * @latitude_cosines[k])),
  }
}

// Returns a cell's intensity by the formula itself, to the nearest hundredth.
pub inline fn Batch.intensity(self, lane: Lane, square: F32, softness_term: F32) -> F32 {
  (per_doubling, per_km) = (@sources[0].per_doubling, @sources[0].per_km)
  km = square.sqrt()
  doublings = fast_log2(greater(km + @near_km[lane], 1.0))
  (@base[lane] + softness_term - per_doubling * doublings - per_km * km).round_half_even()
}

// Returns that intensity for all the lanes at once.
pub inline fn Batch.intensities(self, squares: Lanes, softness_term: F32) -> Lanes {
  claim every k: Lane {
    identical(result[k], @intensity(k, squares[k], softness_term))
  }

  (per_doubling, per_km) = (@sources[0].per_doubling, @sources[0].per_km)
  km = by_lane(k => squares[k].sqrt())
  spread_km = by_lane(k => greater(km[k] + @near_km[k], 1.0))
  doublings = by_lane(k => fast_log2(spread_km[k]))
  by_lane(
    k => (@base[k] + softness_term - per_doubling * doublings[k] - per_km * km[k]).round_half_even()
  )
}

// Over a short range of distances, a cell's intensity is within `error` of
// `intercept + slope * X² + softness_term`. All are in hundredths.
pub data Line { intercept: Lanes, slope: Lanes, error: Lanes }

// The error of a line that says nothing, as it's far more than any intensity.
const unbounded = F32(1e7)

// Returns a line for any X² within the bounds.
//
// From 1 km on, the formula is convex in X², and flattens no faster than 1 / X² does. So it's above
// its tangent at the middle of the range, by at most |slope| * reach² / (2 * least). The line runs
// halfway up that gap.
pub inline fn Batch.line_for(self, squares: Bounds) -> Line {
  (per_doubling, per_km) = (@sources[0].per_doubling, @sources[0].per_km)
  least = by_lane(k => greater(squares.least[k], 1.0))
  reach = by_lane(k => 0.5 * (greater(squares.most[k], 1.0) - least[k]))
  middle = by_lane(k => least[k] + reach[k])
  km = by_lane(k => middle[k].sqrt())
  spread_km = by_lane(k => km[k] + @near_km[k])
  doublings = by_lane(k => fast_log2(spread_km[k]))
  fading = by_lane(k => per_doubling * doublings[k] + per_km * km[k])
  slope =
    by_lane(k => (per_doubling * 1.442695 + per_km * spread_km[k]) / (-2.0 * km[k] * spread_km[k]))
  half_gap = by_lane(k => -0.25 * slope[k] * reach[k] * reach[k] / least[k])
  rise = by_lane(k => half_gap[k] - slope[k] * middle[k])

  // The error allows for 25 roundings of the largest sum, here and in the formula, and for that of
  // both logarithms.
  fixed_error = 1.5e-6 * @largest_softness_term + 3e-5 * per_doubling + 1e-4
  error = by_lane(k => half_gap[k] + 1.5e-6 * (@base[k].abs() + fading[k] + rise[k]) + fixed_error)
  Line {
    intercept: by_lane(k => @base[k] - fading[k] + rise[k]),
    slope,
    error: by_lane(k => if squares.least[k] < 1.0 { unbounded } else { error[k] }),
  }
}

// What's added to a quick estimate of an intensity, before rounding it down, to bound the
// formula's.
pub data Margins { below: Lanes, above: Lanes }

pub inline fn Margins.least(self, lane: Lane, estimate: F32) -> F32 {
  (estimate + @below[lane]).floor()
}

pub inline fn Margins.most(self, lane: Lane, estimate: F32) -> F32 {
  (estimate + @above[lane]).floor()
}

// These are for an estimate that's the formula's own.
pub const no_margins = Margins { below: [0.0; lanes], above: [0.0; lanes] }

const tolerance_hundredths = F32(0.5)

pub inline fn Line.fits(self, lane: Lane) -> Bool { @error[lane] <= tolerance_hundredths }

// The intercept is left to the margins, so that it isn't added at each cell.
pub inline fn Line.estimate(self, lane: Lane, square: F32, softness_term: F32) -> F32 {
  @slope[lane].mul_add(square, softness_term)
}

// The half makes rounding down the same as rounding to the nearest.
pub inline fn Line.margins(self) -> Margins {
  Margins {
    below: by_lane(k => if @fits(k) { @intercept[k] + 0.5 - @error[k] } else { -unbounded }),
    above: by_lane(k => if @fits(k) { @intercept[k] + 0.5 + @error[k] } else { unbounded }),
  }
}

pub spec fn Batch.row_at(self, model: Model, row: i32) -> RowTerms {
  opaque
  @row_terms(model.grid.latitude_at(F64(row) + 0.5))
}

pub spec fn Batch.column_at(self, model: Model, column: Int, k: Lane) -> F32 {
  if @columns.get(column - model.grid.columns.first) is some(terms) { terms[k] } else { 0.0 }
}

// These two are a cell's X² and its intensity, wherever a claim speaks of them.
pub spec fn Batch.square_at(self, model: Model, cell: Cell, k: Lane) -> F32 {
  opaque
  row = @row_at(model, cell.row)
  row.offset[k] + row.scale[k] * @column_at(model, cell.column, k)
}

pub spec fn Batch.intensity_at(self, model: Model, cell: Cell, k: Lane) -> F32 {
  opaque
  @intensity(k, @square_at(model, cell, k), model.term_at(cell.index))
}

pub spec fn Margins.allow(self, k: Lane, estimate: F32, intensity: F32) -> Bool {
  @least(k, estimate) <= intensity <= @most(k, estimate)
}

// The cell's intensity is within the margins of the line's estimate.
pub spec fn Batch.is_near(self, line: Line, model: Model, cell: Cell, k: Lane) -> Bool {
  estimate = line.estimate(k, @square_at(model, cell, k), model.term_at(cell.index))
  line.margins().allow(k, estimate, @intensity_at(model, cell, k))
}

spec fn are_fractions(columns: [Lanes]) -> Bool {
  every terms in columns {
    every k: Lane { 0.0 <= terms[k] <= 1.0 }
  }
}

// The proofs about forecasts assume this of the floats, and nothing else. It's only tested, since
// the prover can't follow a sine or a logarithm.
pub spec fn Batch.is_sound(self, model: Model) -> Bool {
  opaque
  @is_in_range(model) and @lines_hold(model)
}

// No term is NaN or huge, and rounding an intensity leaves a whole number.
pub spec fn Batch.is_in_range(self, model: Model) -> Bool {
  are_fractions(@columns)
    and (every source in @sources { 0.0 <= source.ms_per_km <= 1e4 })
    and (every row: i32, k: Lane {
      0.0 <= @row_at(model, row).offset[k] <= 1e9 and -1e9 <= @row_at(model, row).scale[k] <= 1e9
    })
    and every cell: Cell, k: Lane {
      if model.grid.has_cell(cell) {
        intensity = @intensity_at(model, cell, k)
        @row_at(model, cell.row).scale[k] >= 0.0 and no_margins.allow(k, intensity, intensity)
      }
    }
}

// The error that `line_for` works out is right, for any bounds that are too small to overflow it.
pub spec fn Batch.lines_hold(self, model: Model) -> Bool {
  every squares: Bounds, k: Lane {
    if squares.most[k] <= 1e20 {
      line = @line_for(squares)
      line.margins().below[k] <= 1e9 and every cell: Cell {
        if model.grid.has_cell(cell) and squares.has(k, @square_at(model, cell, k)) {
          @is_near(line, model, cell, k)
        }
      }
    }
  }
}

pub spec fn Batch.has_bounds_of(self, model: Model, bins: [Bin]) -> Bool {
  opaque
  @bins.size == bins.size and every at, bin in bins {
    every k: Lane {
      @bins[at].is_from(k, 0.0) and every column in bin.first_cell..bin.end_cell {
        @bins[at].has(k, @column_at(model, column, k))
      }
    }
  }
}
