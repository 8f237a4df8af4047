import ./bulletins { Quake }
import ./config { Config }
import ./grid

type Fraction = F64 where 0.0 <= it <= 1.0

test "a line is within its error of the formula, across its whole range" (
  drill: Config,
  quake: Quake,
  distance: Fraction,
  spread: Fraction,
) {
  placement = config.Placement { ..drill.grid, north: 0.0 }
  model = Model.new(drill, grid.parse("row,column,softness,region\n0,0,1,a", placement))
  terms = Batch.new(model, [], [Bulletin { time: 0, news: :estimate(quake) }])
  least = F32(F64(10).pow(8.0 * distance))
  most = least * F32(1.0 + F64(10).pow(1.0 - 6.0 * spread))
  line = terms.line_for(Bounds { least: [least; lanes], most: [most; lanes] })
  source = terms.sources[0]
  for step in 0..=16 {
    square = least + (most - least) * F32(step) / 16.0
    km = square.sqrt()
    formula =
      source.base - source.per_doubling * fast_log2(km + source.near_km) - source.per_km * km
    expect (line.intercept[0] + line.slope[0] * square - formula).abs() <= line.error[0]
  }
}

test "the quick haversine is the plain one, even of almost no angle" (start: Fraction) {
  degrees = 360.0 * start - 180.0
  angles = Angles.new(by_lane(k => degrees + F64(k) * F64(10).powi(k / 2 - 15)))
  for to in [degrees, degrees + 360.0] {
    expect angles.terms(to, (_, x) => F32(x))
      == by_lane(k => F32(haversine(to - angles.degrees[k])))
  }
}
