// The formula's inputs: the ground's terms, an earthquake's, and the arrival for a distance. The
// intensity's formula is `Batch.intensity` in batch.stet, and sweep.stet applies it to every cell.
//
// On a sphere of radius R, the distance X from a hypocenter at depth D to a cell is given by
//
//   X² = D² + 4R(R - D) * (sin²(Δlatitude / 2) + cos(latitude) * cos(latitude₀) * sin²(Δlongitude / 2))
//
// Each sine depends only on the row or only on the column, so they're worked out once, in 64 bits,
// and X² costs each cell a multiplication and an addition. No term is negative, so nothing cancels,
// and 32 bits are enough both next to the epicenter and on the other side of the world.
import ./bulletins { OriginTime, Quake }
import ./config { Config }
import ./grid { Grid }
import ./softness

pub const earth_radius_km = 6371.0

// All that stays the same from one bulletin to the next.
pub type Model {
  pub readonly config: Config,
  pub readonly grid: Grid,

  // What the ground adds, in hundredths. It's indexed by the number that the grid keeps for a cell,
  // or if those are floats, by the cell.
  pub readonly softness_terms: List<F32>,
}

pub fn Model.new(config: Config, take grid: Grid) -> Model {
  var terms = match grid.softness {
    :narrow(narrow) =>
      List.filled_by(256, byte => softness.of_hundredths(narrow.hundredths_of(u8(byte))))
    :hundredths(values) => List.filled_by(Int(highest(values)) + 1, softness.of_hundredths)
    :floats(values) => copy values
  }

  weight = F32(100.0 * config.fading.softness)
  for edit term in terms { term = weight * term.log10() }
  Model { config, grid, softness_terms: terms }
}

simd fn highest(values: [u16]) -> u16 {
  var found: u16 = 0
  for value in values { found = max(found, value) }
  found
}

pub spec fn Model.term_at(self, cell: Int) -> F32 {
  number = match @grid.softness {
    :narrow(narrow) => Int(narrow.low_bytes.get(cell) else 0)
    :hundredths(values) => Int(values.get(cell) else 0)
    :floats(_) => cell
  }

  @softness_terms.get(number) else 0.0
}

pub inline fn Model.softness_term(self, cell: Int) -> F32 {
  claim identical(result, @term_at(cell))

  match @grid.softness {
    :narrow(narrow) => @softness_terms[narrow.low_bytes[cell]]
    :hundredths(values) => @softness_terms[values[cell]]
    :floats(_) => @softness_terms[cell]
  }
}

// What one bulletin expects in one region. The two may come from different cells.
pub data Forecast {
  intensity: i32,  // The highest, in hundredths.
  arrival: Int,    // The earliest, in milliseconds on the drill's clock.
}

// The parts of the formula that are the same at every cell, scaled to give hundredths.
pub data Source {
  base: F32,
  per_doubling: F32,
  per_km: F32,
  near_km: F32,
  ms_per_km: F32,
  origin_time: OriginTime,
}

pub fn Source.new(config: Config, quake: Quake) -> Source {
  fading = config.fading
  base = fading.constant + fading.magnitude * quake.magnitude + fading.depth * quake.depth_km
  Source {
    base: F32(100.0 * base),
    per_doubling: F32(100.0 * fading.spreading * F64(2).log10()),
    per_km: F32(100.0 * fading.absorption),
    near_km: F32(fading.near_km * F64(10).pow(fading.near_growth * quake.magnitude)),
    ms_per_km: F32(1000.0 / config.wave_speed_km_s),
    origin_time: quake.origin_time,
  }
}

// Returns when the wave reaches a cell whose X² is `square`, to the nearest millisecond.
pub fn Source.arrival(self, square: F32) -> Int {
  @origin_time + to_i32((square.sqrt() * @ms_per_km).round_half_even())
}

pub fn haversine(degrees: F64) -> F64 { (degrees / 2.0).to_radians().sin().powi(2) }

// This never clamps: the inputs' ranges keep an intensity
// within 200,000 hundredths of zero, and a travel time under 130 million milliseconds.
pub inline fn to_i32(whole: F32) -> i32 { i32(whole.to_int_clamped(-(1 << 30), 1 << 30)) }

// Returns the base 2 logarithm of a finite number that's at least 1, to within 0.00001. With the
// library's exact one, the whole loop takes more than twice as long.
pub inline fn fast_log2(x: F32) -> F32 {
  // Split x into 2 ^ exponent * mantissa, with the mantissa from √½ to √2.
  root_half_bits: u32 = 0x3f35_04f3
  bits = x.bits() -% root_half_bits
  exponent = F32(i32.wrap(bits) >> 23)
  mantissa = F32.from_bits((bits & 0x7f_ffff) +% root_half_bits)

  // log2(mantissa) is 2 / ln(2) * (s + s³ / 3 + s⁵ / 5 + …), and s is under 0.172.
  s = (mantissa - 1.0) / (mantissa + 1.0)
  square = s * s
  exponent + s * (2.88539 + square * (0.9617967 + square * 0.577078))
}
