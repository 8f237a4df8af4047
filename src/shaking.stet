// Estimates the intensity and the wave's travel time at every cell, eight cells at a time.
//
// On a sphere of radius R, the distance X from a hypocenter at depth D to a cell is given by
//
//   X² = D² + 4R(R - D) * (sin²(Δlatitude / 2) + cos(latitude) * cos(latitude₀) * sin²(Δlongitude / 2))
//
// Each sine depends only on the row or only on the column, so they're worked out once, in 64 bits,
// and X² costs each cell a multiplication and an addition. No term is negative, so nothing cancels,
// and 32 bits are enough both next to the epicenter and on the other side of the world.
import ./bulletins { Quake }
import ./config { Config }
import ./grid { Grid, Strip }

const earth_radius_km = 6371.0
const lanes = 8

// All that stays the same from one bulletin to the next.
pub type Model {
  pub readonly config: Config,
  pub readonly grid: Grid,
  softness_terms: List<F32>,  // What each cell's ground adds, in hundredths, and then padding.
}

pub fn Model.new(config: Config, take grid: Grid) -> Model {
  weight = F32(100.0 * config.fading.softness)
  var softness_terms = grid.softness.list().map(softness => weight * softness.log10())
  softness_terms.grow_by(lanes, 0.0)
  Model { config, grid, softness_terms }
}

// Calls `visit` for each strip, with its cells' intensities in hundredths and their travel times in
// milliseconds, both rounded to the nearest. The next strip reuses the same memory, so that the
// estimates stay in the cache however large the grid is.
pub fn Model.each_strip(self, quake: Quake, visit: fn(Strip, [i32], [i32])) {
  source = Source.new(@config, quake)
  column_terms = column_terms_for(@grid, quake)
  var intensities = List.filled(column_terms.size, i32(0))
  var travel_times = List.filled(column_terms.size, i32(0))
  var row = RowTerms.new(@grid, quake, @grid.rows.first)
  for strip in @grid.strips {
    if strip.row != row.row { row = RowTerms.new(@grid, quake, strip.row) }

    // The last vector runs past the strip's end, and its extra answers are ignored.
    size = strip.size.round_up(lanes)
    estimate_cells(
      source,
      row,
      column_terms[strip.column - @grid.columns.first..][..size],
      @softness_terms[strip.first_cell..][..size],
      edit intensities[..size],
      edit travel_times[..size],
    )

    visit(strip, intensities[..strip.size], travel_times[..strip.size])
  }
}

// What one bulletin expects in one region. The two may come from different cells.
pub data Forecast {
  intensity: i32,  // The highest, in hundredths.
  arrival: Int,    // The earliest, in milliseconds on the drill's clock.
}

// Returns a forecast for each of the grid's regions.
pub fn Model.forecast(self, quake: Quake) -> List<Forecast> {
  // Every region has a cell, which replaces these.
  var forecasts = List.filled(@grid.regions.size, Forecast {
    intensity: i32.min_value(),
    arrival: Int.max_value(),
  })

  @each_strip(quake, (strip, intensities, travel_times) => {
    (intensity, travel_time) = strongest_and_soonest(intensities, travel_times)
    edit forecast = forecasts[strip.region]
    forecast.intensity = max(forecast.intensity, intensity)
    forecast.arrival = min(forecast.arrival, quake.origin_time + travel_time)
  })

  forecasts
}

simd fn strongest_and_soonest(intensities: [i32], travel_times: [i32]) -> (i32, i32) {
  require travel_times.size == intensities.size

  var strongest = i32.min_value(), soonest = i32.max_value()
  for k in 0..intensities.size {
    strongest = max(strongest, intensities[k])
    soonest = min(soonest, travel_times[k])
  }

  (strongest, soonest)
}

// The parts of the formula that are the same at every cell, scaled to give hundredths.
data Source { base: F32, per_doubling: F32, per_km: F32, near_km: F32, ms_per_km: F32 }

fn Source.new(config: Config, quake: Quake) -> Source {
  fading = config.fading
  base = fading.constant + fading.magnitude * quake.magnitude + fading.depth * quake.depth_km
  Source {
    base: F32(100.0 * base),
    per_doubling: F32(100.0 * fading.spreading * F64(2).log10()),
    per_km: F32(100.0 * fading.absorption),
    near_km: F32(fading.near_km * F64(10).pow(fading.near_growth * quake.magnitude)),
    ms_per_km: F32(1000.0 / config.wave_speed_km_s),
  }
}

// In this row, X² is `offset + scale * column_term`.
data RowTerms { row: Int, offset: F32, scale: F32 }

fn RowTerms.new(grid: Grid, quake: Quake, row: Int) -> RowTerms {
  latitude = grid.latitude_at(F64(row) + 0.5)
  radii = 4.0 * earth_radius_km * (earth_radius_km - quake.depth_km)
  RowTerms {
    row,
    offset: F32(quake.depth_km * quake.depth_km + radii * haversine(latitude - quake.latitude)),
    scale: F32(radii * latitude.to_radians().cos() * quake.latitude.to_radians().cos()),
  }
}

// Returns a term for each column from the grid's first, with room for a vector to overrun the last.
fn column_terms_for(grid: Grid, quake: Quake) -> List<F32> {
  List.filled_by(grid.columns.last - grid.columns.first + lanes, k => {
    F32(haversine(grid.longitude_at(F64(grid.columns.first + k) + 0.5) - quake.longitude))
  })
}

fn haversine(degrees: F64) -> F64 { (degrees / 2.0).to_radians().sin().powi(2) }

simd fn estimate_cells(
  source: Source,
  row: RowTerms,
  column_terms: [F32],
  softness_terms: [F32],
  edit intensities: [i32],
  edit travel_times: [i32],
) {
  require column_terms.size % lanes == 0, softness_terms.size == column_terms.size
  require intensities.size == column_terms.size, travel_times.size == column_terms.size

  var at: Size = 0
  while at + lanes <= column_terms.size {
    var km = [F32(0); lanes], hundredths = [F32(0); lanes]
    for k in 0..lanes {
      km[k] = (row.offset + row.scale * column_terms[at + k]).sqrt()
    }

    for k in 0..lanes {
      spreading = source.per_doubling * fast_log2(max(km[k] + source.near_km, 1.0))
      hundredths[k] = source.base + softness_terms[at + k] - spreading - source.per_km * km[k]
    }

    for k in 0..lanes { intensities[at + k] = nearest_whole(hundredths[k]) }
    for k in 0..lanes {
      travel_times[at + k] = nearest_whole(km[k] * source.ms_per_km)
    }

    at += lanes
  }
}

// This conversion is the one that vectorizes. It never clamps: the inputs' ranges keep an intensity
// within 200,000 hundredths of zero, and a travel time under 130 million milliseconds.
inline fn nearest_whole(x: F32) -> i32 {
  i32(x.round_half_even().to_int_clamped(-(1 << 30), 1 << 30))
}

// Returns the base 2 logarithm of a finite number that's at least 1, to within 0.00001. With the
// library's exact one, the whole loop takes more than twice as long.
inline fn fast_log2(x: F32) -> F32 {
  // Split x into 2 ^ exponent * mantissa, with the mantissa from √½ to √2.
  root_half_bits: u32 = 0x3f35_04f3
  bits = x.bits() -% root_half_bits
  exponent = F32(i32.wrap(bits) >> 23)
  mantissa = F32.from_bits((bits & 0x7f_ffff) +% root_half_bits)

  // log2(mantissa) is 2 / ln(2) * (s + s³ / 3 + s⁵ / 5 + …), and s is under 0.172.
  s = (mantissa - 1.0) / (mantissa + 1.0)
  square = s * s
  exponent + s * (2.88539 + square * (0.9617967 + square * 0.577078))
}
