import ./batch { Batch }
import ./bulletins { Bulletin, Depth, Magnitude }
import ./config { Fading, Placement }
import ./input
import ./plain_f64
import ./plain_f32
import ./samples { demo_grid, grid_header, model_of }
import ./sweep
import ./tiling { Tiling }
import ./view { View }

fn forecast(model: Model, quake: Quake) -> List<Forecast> {
  tiles = Tiling.new(model.grid, View.new(model.grid, [], 80, 80), 500)
  terms = Batch.new(model, tiles.columns, [Bulletin { time: 0, news: :estimate(quake) }])
  zones = tiles.zones.map(zone => sweep.zone(model, tiles.columns, zone, terms))
  sweep.forecasts(model, tiles, terms, zones, 0)
}

// Returns what the program reports for each cell, when it's a region by itself.
fn forecast_cells(model: Model, quake: Quake) -> List<Forecast> {
  var cells = grid.Cells.new()
  for strip in model.grid.strips {
    for k in 0..strip.size {
      cell = strip.first_cell + k
      region = cells.region_named("{cell}")
      cells.add(strip.row, strip.column + k, region, model.grid.softness.at(cell))
    }
  }

  forecast(Model.new(model.config, grid.Grid.new(cells, model.grid.placement)), quake)
}

// Compares every cell, and each region's forecast, with the plain version. The tolerances are the
// ones in README.md, and they include the rounding to hundredths and milliseconds.
fn expect_plain_answers(model: Model, quake: Quake) {
  alone = forecast_cells(model, quake)
  var cells_seen = 0, by_region = Map<Int, List<plain_f64.Estimate>>()
  plain_f32.each_strip(model, quake, (strip, intensities, travel_times) => {
    expect intensities.size == strip.size and travel_times.size == strip.size
    for k in 0..strip.size {
      softness = F64(model.grid.softness.at(strip.first_cell + k))
      exact = plain_f64.estimate(model.config, quake, strip.row, strip.column + k, softness)
      expect_near(intensities[k], travel_times[k], exact)
      expect alone[strip.first_cell + k]
        == Forecast { intensity: intensities[k], arrival: quake.origin_time + travel_times[k] }
      by_region.get_or_insert(strip.region, []).push(exact)
      cells_seen += 1
    }
  })

  expect cells_seen == model.grid.softness.count()
  forecasts = forecast(model, quake)
  expect forecasts.size == by_region.size
  for region, cells in by_region {
    exact = plain_f64.Estimate {
      intensity: cells.map(cell => cell.intensity).max() else panic("a region has a cell"),
      travel_ms: cells.map(cell => cell.travel_ms).min() else panic("a region has a cell"),
    }

    expect_near(forecasts[region].intensity, forecasts[region].arrival - quake.origin_time, exact)

    // Whatever the threshold, rounding never takes a region that reaches it to below it.
    expect F64(forecasts[region].intensity) >= (100.0 * exact.intensity).floor()
  }
}

fn expect_near(hundredths: Int, travel_ms: Int, exact: plain_f64.Estimate) {
  expect (F64(hundredths) / 100.0 - exact.intensity).abs() <= 0.006
  expect (F64(travel_ms) - exact.travel_ms).abs() <= 0.5 + exact.travel_ms * 1e-6 + 0.001
}

test "a case that was worked out by hand" {
  // Row 0 is 35 km above the hypocenter: 0.46 + 7 + 0.2275 - 1.72 * log10(43.854) - 0.119 = 4.744.
  // Row 24 is a degree south, 116.28 km away: 7.6875 + 0.518 - 1.72 * log10(125.13) - 0.395 =
  // 4.202.
  model = model_of(grid_header + "0,0,1,above\n24,0,2,south")
  quake = Quake {
    origin_time: -500,
    latitude: 35.5 - 75.0 / 3600.0,
    longitude: 136.025,
    depth_km: 35.0,
    magnitude: 7.0,
  }

  expect forecast(model, quake)
    == [Forecast { intensity: 474, arrival: 9500 }, Forecast { intensity: 420, arrival: 32_723 }]
}

type Fraction = F64 where 0.0 <= it <= 1.0

test "the demo's island agrees with the plain version" (
  south: Fraction,
  east: Fraction,
  depth_km: Depth,
  magnitude: Magnitude,
) {
  quake = Quake {
    origin_time: 0,
    latitude: 35.5 - 2.0 * south,
    longitude: 136.0 + 3.0 * east,
    depth_km,
    magnitude,
  }

  expect_plain_answers(model_of(demo_grid), quake)
}

// A run of cells, which may be longer than two vectors.
type RunSize = Int where 1 <= it <= 19
data Run { size: RunSize, softness: softness.Softness, is_after_gap: Bool, is_east: Bool }

test "any coefficients, place and earthquake agree with the plain version" (
  drill: Config,
  quake: Quake,
  runs: [Run; 4],
) {
  var rows = "", column = 0
  for at, run in runs {
    column += Int(run.is_after_gap)
    for _ in 0..run.size {
      rows.add("{at / 2},{column},{run.softness},{if run.is_east { "east" } else { "west" }}\n")
      column += 1
    }
  }

  is_on_earth = drill.grid.north - 1.5 * drill.grid.cell_height_arcsec / 3600.0 >= -90.0
    and (F64(column) - 0.5) * drill.grid.cell_width_arcsec <= 360.0 * 3600.0
  if is_on_earth {
    expect_plain_answers(model_of(grid_header + rows, drill), quake)
  } else {
    expect model_of(grid_header + rows, drill) fails input.Mistake { .. }
  }
}

test "the ends of every range agree with the plain version, from pole to pole" {
  sign = each(-1.0, 1.0)
  near_km = each(0.0, 1000.0)
  drill = Config {
    threshold: 4.5,
    wave_speed_km_s: each(0.1, 100.0),
    fading: Fading {
      constant: 100.0 * sign,
      magnitude: 10.0,
      depth: 0.1 * sign,
      spreading: 10.0,
      absorption: 0.1,
      softness: 10.0,
      near_km,
      near_growth: 1.0,
    },
    grid: Placement {
      north: 90.0,
      west: 170.0,
      cell_height_arcsec: 36_000.0,
      cell_width_arcsec: 36_000.0,
    },
  }

  var rows = ""
  for row in 0..18 {
    for column in 0..36 {
      rows.add("{row},{column},{if column % 2 == 0 { 0.001 } else { 1000.0 }},{row}\n")
    }
  }

  // The first two epicenters are at a cell's very center, one of them across the date line.
  (latitude, longitude) = each((35.0, 175.0), (-5.0, -175.0), (-90.0, 0.0))
  quake = Quake {
    origin_time: 0,
    latitude,
    longitude,
    depth_km: each(0.0, 1000.0),
    magnitude: each(0.0, 10.0),
  }

  expect_plain_answers(model_of(grid_header + rows, drill), quake)
}

test "the fast logarithm is within 0.00001" {
  var x = F32(1)
  while x < 2e13 {
    expect (F64(fast_log2(x)) - F64(x).log2()).abs() <= 1e-5
    x *= 1.001
  }
}

test "the fast logarithm is that close for every mantissa" {
  set_time_limit(120s)
  for bits in F32(1).bits()..F32(2).bits() {
    x = F32.from_bits(bits)
    expect (F64(fast_log2(x)) - F64(x).log2()).abs() <= 1e-5
  }
}
