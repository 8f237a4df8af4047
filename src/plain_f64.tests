// The plain 64-bit version of the estimates: one cell at a time, from README.md's formula. It finds
// a distance from two points in space, and shares no arithmetic with the SIMD version, which has to
// agree with it within tolerance.
import ./bulletins { Quake }
import ./config { Config }

pub data Estimate { intensity: F64, travel_ms: F64 }

pub fn estimate(config: Config, quake: Quake, row: Int, column: Int, softness: F64) -> Estimate {
  latitude = config.grid.north - (F64(row) + 0.5) * config.grid.cell_height_arcsec / 3600.0
  longitude = config.grid.west + (F64(column) + 0.5) * config.grid.cell_width_arcsec / 3600.0
  (x, y, z) = point(latitude, longitude, 0.0)
  (quake_x, quake_y, quake_z) = point(quake.latitude, quake.longitude, quake.depth_km)
  km = (x - quake_x).hypot(y - quake_y).hypot(z - quake_z)

  fading = config.fading
  near_km = fading.near_km * F64(10).pow(fading.near_growth * quake.magnitude)
  intensity = fading.constant
    + fading.magnitude * quake.magnitude
    + fading.depth * quake.depth_km
    + fading.softness * softness.log10()
    - fading.spreading * max(km + near_km, 1.0).log10()
    - fading.absorption * km
  Estimate { intensity, travel_ms: 1000.0 * km / config.wave_speed_km_s }
}

fn point(latitude: F64, longitude: F64, depth_km: F64) -> (F64, F64, F64) {
  radius = 6371.0 - depth_km
  (north, east) = (latitude.to_radians(), longitude.to_radians())
  (radius * north.cos() * east.cos(), radius * north.cos() * east.sin(), radius * north.sin())
}
