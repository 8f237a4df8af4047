import random
import ./bulletins { Quake }
import ./config { Config }
import ./grid
import ./samples { grid_header, model_of }

type Fraction = F64 where 0.0 <= it <= 1.0

test "a line is within its error of the formula, across its whole range" (
  drill: Config,
  quake: Quake,
  distance: Fraction,
  spread: Fraction,
) {
  placement = config.Placement { ..drill.grid, north: 0.0 }
  model = model_of(grid_header + "0,0,1,a", Config { ..drill, grid: placement })
  terms = Batch.new(model, [], [Bulletin { time: 0, news: :estimate(quake) }])
  least = F32(F64(10).pow(8.0 * distance))
  most = least * F32(1.0 + F64(10).pow(1.0 - 6.0 * spread))
  line = terms.line_for(Bounds { least: [least; lanes], most: [most; lanes] })
  source = terms.sources[0]
  for step in 0..=16 {
    square = least + (most - least) * F32(step) / 16.0
    km = square.sqrt()
    formula =
      source.base - source.per_doubling * fast_log2(km + source.near_km) - source.per_km * km
    expect (line.intercept[0] + line.slope[0] * square - formula).abs() <= line.error[0]

    // The ground's term makes each sum round differently, up to the softest and the firmest.
    term = F32(300.0 * drill.fading.softness * F64(step - 8) / 8.0)
    on_ground =
      source.base + term - source.per_doubling * fast_log2(km + source.near_km) - source.per_km * km
    estimate = line.estimate(0, square, term) + line.intercept[0]
    expect (estimate - on_ground).abs() <= line.error[0]
  }
}

test "the quick haversine is the plain one, even of almost no angle" (start: Fraction) {
  degrees = 360.0 * start - 180.0
  angles = Angles.new(by_lane(k => degrees + F64(k) * F64(10).powi(k / 2 - 15)))
  for to in [degrees, degrees + 360.0] {
    expect angles.terms(to, (_, x) => F32(x))
      == by_lane(k => F32(haversine(to - angles.degrees[k])))
  }
}

// Returns bounds that have the square, and reach from no way at all to the limit on each side.
fn any_bounds_around(square: F32, edit rng: random.Rng) -> (F32, F32) {
  [down, up] = List.filled_by(2, _ => match rng.below(12) {
    0 => F32(1e20)
    1 => F32(F64(10).pow(8.0 * rng.float()))
    2..=5 => F32(0)
    else => square * F32(F64(10).pow(-4.0 * rng.float()))
  }) else panic("there are two")

  (square - down, square + up)
}

// This is Batch.is_sound, with a sample of the bounds.
fn expect_sound(model: Model, quakes: [Quake], seed: u64) {
  terms = Batch.new(model, [], quakes.map(quake => Bulletin { time: 0, news: :estimate(quake) }))
  expect terms.columns.all(column => column.all(term => 0.0 <= term <= 1.0))
  expect terms.sources.all(source => 0.0 <= source.ms_per_km <= 1e4)
  var rng = random.new(seed)
  for strip in model.grid.strips {
    row = terms.row_terms(model.grid.latitude_at(F64(strip.row) + 0.5))
    expect every k in 0..lanes { 0.0 <= row.offset[k] <= 1e9 and 0.0 <= row.scale[k] <= 1e9 }
    for at in 0..Int(strip.size) {
      across = terms.columns[strip.column + at - model.grid.columns.first]
      squares = by_lane(k => row.offset[k] + row.scale[k] * across[k])
      ends = by_lane(k => any_bounds_around(squares[k], edit rng))
      line =
        terms.line_for(Bounds { least: by_lane(k => ends[k].0), most: by_lane(k => ends[k].1) })
      (margins, softness_term) = (line.margins(), model.softness_term(strip.first_cell + at))
      for k in 0..lanes {
        intensity = terms.intensity(k, squares[k], softness_term)
        estimate = line.estimate(k, squares[k], softness_term)
        expect intensity == intensity.floor() and margins.below[k] <= 1e9
        expect margins.least(k, estimate) <= intensity <= margins.most(k, estimate)
      }
    }
  }
}

// The cells' softness runs through its whole range.
fn varied_ground(drill: Config) -> Model {
  var cells = grid.Cells.new()
  region = cells.region_named("a")
  for cell in 0..=120 {
    cells.add(cell / 11, cell % 11, region, F32(F64(10).pow(F64(cell * 37 % 121) / 20.0 - 3.0)))
  }

  Model.new(drill, grid.Grid.new(cells, drill.grid))
}

test "what the proofs assume of floats holds for any coefficients and earthquakes" (
  drill: Config,
  quakes: [Quake; lanes],
  seed: u64,
) {
  // This keeps the largest cells on the Earth. Any other grid is refused.
  placement = config.Placement { ..drill.grid, north: max(drill.grid.north, 15.0) }
  expect_sound(varied_ground(Config { ..drill, grid: placement }), quakes, seed)
}

test "what they assume holds for earthquakes in the grid, where the formula bends most" (
  drill: Config,
  seed: u64,
) {
  var rng = random.new(seed)
  size = F64(10).pow(4.0 * rng.float())
  placement = config.Placement {
    north: 35.0,
    west: 137.0,
    cell_height_arcsec: size,
    cell_width_arcsec: size,
  }

  quakes = List.filled_by(lanes, k => Quake {
    origin_time: 0,
    latitude: 35.0 - 11.0 * size / 3600.0 * rng.float(),
    longitude: 137.0 + 11.0 * size / 3600.0 * rng.float(),
    depth_km: F64(k * k) / 16.0,
    magnitude: 10.0 * rng.float(),
  })

  expect_sound(varied_ground(Config { ..drill, grid: placement }), quakes, seed)
}
