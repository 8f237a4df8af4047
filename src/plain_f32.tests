// The plain 32-bit version of the estimates: one bulletin at a time, with the whole formula at
// every cell. It rounds as the program does, so the program has to give exactly these answers.
import ./bulletins { Quake }
import ./config { Config }
import ./grid { Grid, Strip }
import ./shaking { Forecast, Model }
import ./view { View }

const earth_radius_km = 6371.0
const lanes = 8

// Calls `visit` for each strip, with its cells' intensities in hundredths and their travel times in
// milliseconds, both rounded to the nearest. The next strip reuses the same memory, so that the
// estimates stay in the cache however large the grid is.
pub fn each_strip(model: Model, quake: Quake, visit: fn(Strip, [i32], [i32])) {
  weight = F32(100.0 * model.config.fading.softness)
  var softness_terms = model.grid.softness.list().map(softness => weight * softness.log10())
  softness_terms.grow_by(lanes, 0.0)
  source = Source.new(model.config, quake)
  column_terms = column_terms_for(model.grid, quake)
  var intensities = List.filled(column_terms.size, i32(0))
  var travel_times = List.filled(column_terms.size, i32(0))
  var row = RowTerms.new(model.grid, quake, model.grid.rows.first)
  for strip in model.grid.strips {
    if strip.row != row.row { row = RowTerms.new(model.grid, quake, strip.row) }

    // The last vector runs past the strip's end, and its extra answers are ignored.
    size = strip.size.round_up(lanes)
    estimate_cells(
      source,
      row,
      column_terms[strip.column - model.grid.columns.first..][..size],
      softness_terms[strip.first_cell..][..size],
      edit intensities[..size],
      edit travel_times[..size],
    )

    visit(strip, intensities[..strip.size], travel_times[..strip.size])
  }
}

// Returns a forecast for each of the grid's regions.
pub fn forecast(model: Model, quake: Quake) -> List<Forecast> {
  // Every region has a cell, which replaces these.
  var forecasts = List.filled(model.grid.regions.size, Forecast {
    intensity: i32.min_value(),
    arrival: Int.max_value(),
  })

  each_strip(model, quake, (strip, intensities, travel_times) => {
    (intensity, travel_time) = strongest_and_soonest(intensities, travel_times)
    edit forecast = forecasts[strip.region]
    forecast.intensity = max(forecast.intensity, intensity)
    forecast.arrival = min(forecast.arrival, quake.origin_time + travel_time)
  })

  forecasts
}

simd fn strongest_and_soonest(intensities: [i32], travel_times: [i32]) -> (i32, i32) {
  require travel_times.size == intensities.size

  var strongest = i32.min_value(), soonest = i32.max_value()
  for k in 0..intensities.size {
    strongest = max(strongest, intensities[k])
    soonest = min(soonest, travel_times[k])
  }

  (strongest, soonest)
}

// The parts of the formula that are the same at every cell, scaled to give hundredths.
data Source { base: F32, per_doubling: F32, per_km: F32, near_km: F32, ms_per_km: F32 }

fn Source.new(config: Config, quake: Quake) -> Source {
  fading = config.fading
  base = fading.constant + fading.magnitude * quake.magnitude + fading.depth * quake.depth_km
  Source {
    base: F32(100.0 * base),
    per_doubling: F32(100.0 * fading.spreading * F64(2).log10()),
    per_km: F32(100.0 * fading.absorption),
    near_km: F32(fading.near_km * F64(10).pow(fading.near_growth * quake.magnitude)),
    ms_per_km: F32(1000.0 / config.wave_speed_km_s),
  }
}

// In this row, X² is `offset + scale * column_term`.
data RowTerms { row: Int, offset: F32, scale: F32 }

fn RowTerms.new(grid: Grid, quake: Quake, row: Int) -> RowTerms {
  latitude = grid.latitude_at(F64(row) + 0.5)
  radii = 4.0 * earth_radius_km * (earth_radius_km - quake.depth_km)
  RowTerms {
    row,
    offset: F32(quake.depth_km * quake.depth_km + radii * haversine(latitude - quake.latitude)),
    scale: F32(radii * latitude.to_radians().cos() * quake.latitude.to_radians().cos()),
  }
}

// Returns a term for each column from the grid's first, with room for a vector to overrun the last.
fn column_terms_for(grid: Grid, quake: Quake) -> List<F32> {
  List.filled_by(grid.columns.last - grid.columns.first + lanes, k => {
    F32(haversine(grid.longitude_at(F64(grid.columns.first + k) + 0.5) - quake.longitude))
  })
}

fn haversine(degrees: F64) -> F64 { (degrees / 2.0).to_radians().sin().powi(2) }

simd fn estimate_cells(
  source: Source,
  row: RowTerms,
  column_terms: [F32],
  softness_terms: [F32],
  edit intensities: [i32],
  edit travel_times: [i32],
) {
  require column_terms.size % lanes == 0, softness_terms.size == column_terms.size
  require intensities.size == column_terms.size, travel_times.size == column_terms.size

  var at: Size = 0
  while at + lanes <= column_terms.size {
    var km = [F32(0); lanes], hundredths = [F32(0); lanes]
    for k in 0..lanes {
      km[k] = (row.offset + row.scale * column_terms[at + k]).sqrt()
    }

    for k in 0..lanes {
      spreading = source.per_doubling * fast_log2(max(km[k] + source.near_km, 1.0))
      hundredths[k] = source.base + softness_terms[at + k] - spreading - source.per_km * km[k]
    }

    for k in 0..lanes { intensities[at + k] = nearest_whole(hundredths[k]) }
    for k in 0..lanes {
      travel_times[at + k] = nearest_whole(km[k] * source.ms_per_km)
    }

    at += lanes
  }
}

// This conversion is the one that vectorizes. It never clamps: the inputs' ranges keep an intensity
// within 200,000 hundredths of zero, and a travel time under 130 million milliseconds.
inline fn nearest_whole(x: F32) -> i32 {
  i32(x.round_half_even().to_int_clamped(-(1 << 30), 1 << 30))
}

// Returns the base 2 logarithm of a finite number that's at least 1, to within 0.00001. With the
// library's exact one, the whole loop takes more than twice as long.
inline fn fast_log2(x: F32) -> F32 {
  // Split x into 2 ^ exponent * mantissa, with the mantissa from √½ to √2.
  root_half_bits: u32 = 0x3f35_04f3
  bits = x.bits() -% root_half_bits
  exponent = F32(i32.wrap(bits) >> 23)
  mantissa = F32.from_bits((bits & 0x7f_ffff) +% root_half_bits)

  // log2(mantissa) is 2 / ln(2) * (s + s³ / 3 + s⁵ / 5 + …), and s is under 0.172.
  s = (mantissa - 1.0) / (mantissa + 1.0)
  square = s * s
  exponent + s * (2.88539 + square * (0.9617967 + square * 0.577078))
}

// The highest intensity and the shortest travel time of the cells in one pixel.
pub data Worst { intensity: i32, travel_time: i32 }

pub const no_cells = Worst { intensity: i32.min_value(), travel_time: i32.max_value() }

// Returns an item for each pixel, row by row.
pub fn gather(panel: View, model: Model, quake: Quake) -> List<Worst> {
  var pixels = List.filled(panel.width * panel.height, no_cells)
  each_strip(model, quake, (strip, intensities, travel_times) => {
    (top, bottom) = panel.row_span(strip.row)
    for y in top..bottom {
      for k in 0..strip.size {
        (left, right) = panel.column_span(strip.column + k)
        for edit pixel in pixels[y * panel.width..][left..right] {
          pixel.intensity = max(pixel.intensity, intensities[k])
          pixel.travel_time = min(pixel.travel_time, travel_times[k])
        }
      }
    }
  })

  pixels
}

// Sets the pixels of a strip's cells, in a list that has an item for each of the panel's pixels.
pub fn fill<T: Plain>(panel: View, strip: Strip, edit pixels: [T], value: T) {
  (top, bottom) = panel.row_span(strip.row)
  (left, right) =
    (panel.column_span(strip.column).0, panel.column_span(strip.column + strip.size - 1).1)
  for y in top..bottom { pixels[y * panel.width..][left..right].fill(value) }
}
