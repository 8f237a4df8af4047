// The drill's configuration: the threshold, the staff's coefficients and where the grid lies.
//
// The ranges are far wider than published coefficients need. They are what lets 32-bit floats stay
// within tolerance, so the tests of the SIMD code try their ends.
import json { Json }
import ./input { Latitude, Longitude, Mistake }

// An intensity on the JMA scale, which is stated in hundredths.
pub type Intensity = Decimal(2)

pub type Threshold = Intensity where 0 <= it <= 10, "must be 0 to 10"
pub type WaveSpeed = F64 where 0.1 <= it <= 100.0, "must be 0.1 to 100"
pub type Constant = F64 where -100.0 <= it <= 100.0, "must be -100 to 100"
pub type Weight = F64 where 0.0 <= it <= 10.0, "must be 0 to 10"
pub type DepthWeight = F64 where -0.1 <= it <= 0.1, "must be -0.1 to 0.1"
pub type Absorption = F64 where 0.0 <= it <= 0.1, "must be 0 to 0.1"
pub type NearDistance = F64 where 0.0 <= it <= 1000.0, "must be 0 to 1000"
pub type NearGrowth = F64 where 0.0 <= it <= 1.0, "must be 0 to 1"
pub type CellSize = F64 where 0.01 <= it <= 36_000.0, "must be 0.01 to 36000"

pub data Config {
  threshold: Threshold,
  wave_speed_km_s: WaveSpeed,
  fading: Fading,
  grid: Placement,
}

// For magnitude M, depth D km, distance X km from the hypocenter and softness S, the intensity is
//
//   constant + magnitude * M + depth * D + softness * log10(S)
//     - spreading * log10(max(X + near_km * 10 ^ (near_growth * M), 1)) - absorption * X
pub data Fading {
  constant: Constant,
  magnitude: Weight,
  depth: DepthWeight,
  spreading: Weight,
  absorption: Absorption,
  softness: Weight,
  near_km: NearDistance,
  near_growth: NearGrowth,
}

// `north` and `west` are the outer corner of the cell in row 0 and column 0.
pub data Placement {
  north: Latitude,
  west: Longitude,
  cell_height_arcsec: CellSize,
  cell_width_arcsec: CellSize,
}

Config is Json

pub fn parse(source: [u8]) -> Config {
  json.decode_strict<Config>(source) catch e { fail Mistake { message: "{e}" } }
}
