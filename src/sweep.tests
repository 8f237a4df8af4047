import random
import sim
import ./bulletins { Bulletin, Quake }
import ./config { Config, Placement }
import ./countdown
import ./grid { Cells, Grid }
import ./palette
import ./plain_f32
import ./samples { demo, demo_bulletins, demo_grid, model_of }
import ./scale
import ./view { View }

fn expect_plain_answers(model: Model, script: [Bulletin], panel_size: Size, zone_cells: Int) {
  panel = View.new(model.grid, [], panel_size, panel_size)
  tiles = Tiling.new(model.grid, panel, zone_cells)
  terms = Batch.new(model, tiles.columns, script)
  zones = tiles.zones.map(area => {
    // It's as if a batch of 16 had left its results behind, and they were all too high.
    earlier = Swept {
      regions: List.filled(area.regions.size, Worst {
        intensity: [9e5; lanes],
        square: [0.0; lanes],
      }),
      shades: List.filled(16 * (area.pixels + spare), 0xff),
    }

    zone(model, tiles.columns, area, terms, earlier)
  })

  for lane, bulletin in script.filter(bulletin => bulletin.quake() is not none) {
    quake = bulletin.quake() else panic("it's an estimate")
    expect forecasts(model, tiles, terms, zones, lane) == plain_f32.forecast(model, quake)

    var shades = List.filled(panel_size * panel_size, u8(0))
    for z, area in tiles.zones {
      for belt in area.belts {
        for y in belt.top..belt.bottom {
          shades[y * panel_size + belt.left..][..belt.width].copy_from(
            zones[z].shades_of(area, belt, lane)[..belt.width]
          )
        }
      }
    }

    for at, worst in plain_f32.gather(panel, model, quake) {
      expect (shades[at] == 0) == (worst == plain_f32.no_cells)
      if shades[at] == 0 { continue }
      left = countdown.at(bulletin.time, quake.origin_time + worst.travel_time)
      expect Int(shades[at] >> 4) - 1 == Int(palette.band_of(left))
      expect scale.class_of((i32(shades[at] & 15) - 1) * 50) == scale.class_of(worst.intensity)
    }
  }
}

test "the demo has the plain 32-bit answers" {
  model = model_of(demo_grid)
  expect_plain_answers(model, bulletins.parse(demo_bulletins), each(47, 140), each(1, 9999))
}

// Two regions with holes, whose softness is kept in any of the three forms.
fn any_ground(drill: Config) -> Model {
  step = sim.one_of([10, 30, 7])
  var cells = Cells.new(), rng = random.new(u64(Sim.below(1 << 30)))
  for row in 0..12 {
    for column in 0..24 {
      if column > 0 and rng.below(10) == 0 { continue }
      region = cells.region_named(if column + rng.below(3) < 6 + row { "west" } else { "east" })
      cells.add(row, column, region, F32(F64(1000 + step * rng.below(100)) / 1000.0))
    }
  }

  Model.new(drill, Grid.new(cells, drill.grid))
}

fn any_placement() -> Placement {
  size = sim.one_of([7.5, 0.5, 30.0, 600.0])
  Placement { north: 35.0, west: 137.0, cell_height_arcsec: size, cell_width_arcsec: 1.5 * size }
}

test "earthquakes in and near a grid have the plain 32-bit answers, in every lane" (count: Lane) {
  drill = Config { ..demo, grid: any_placement() }
  step = sim.one_of([0.0001, 0.001, 0.004])
  script = List.filled_by(count + 1, i => Bulletin {
    time: 1000 * i,
    news: :estimate(Quake {
      origin_time: 0,
      latitude: 35.0 - step * F64(Sim.below(500)),
      longitude: 137.0 + step * F64(Sim.below(500)),
      depth_km: sim.one_of([30.0, 10.0, 0.0]),
      magnitude: 4.0 + F64(Sim.below(5000)) / 1000.0,
    }),
  })

  expect_plain_answers(any_ground(drill), script, sim.one_of([45, 41, 52]), 100)
}

test "any coefficients and earthquakes have the plain 32-bit answers" (
  drill: Config,
  quakes: [Quake; 2],
) {
  model = any_ground(Config { ..drill, grid: any_placement() })
  script = quakes.map(quake => Bulletin { time: max(quake.origin_time, 0), news: :estimate(quake) })
  expect_plain_answers(model, script, sim.one_of([45, 70]), 100)
}

test "next to the hypocenter, where no line will do, in few lanes or in many" {
  placement = Placement {
    north: 35.0,
    west: 137.0,
    cell_height_arcsec: 7.5,
    cell_width_arcsec: 7.5,
  }

  drill = Config { ..demo, grid: placement }
  quake = Quake {
    origin_time: 0,
    latitude: 34.97,
    longitude: 137.05,
    depth_km: 0.0,
    magnitude: 4.0,
  }

  script = List.filled_by(each(2, 9), i => Bulletin {
    time: 100 * i,
    news: :estimate(Quake { ..quake, magnitude: 4.0 + F64(i) / 7.0 }),
  })

  expect_plain_answers(model_of(demo_grid, drill), script, 60, 300)
}

// Returns two magnitudes that 32 bits can hardly tell apart, of which only the second brings region
// 0 to the threshold.
fn magnitudes_around(threshold: Int, model: Model, quake: Quake) -> (F64, F64) {
  var low = 0.0, high = 10.0
  while high - low > 1e-8 {
    middle = (low + high) / 2.0
    if plain_f32.forecast(model, Quake { ..quake, magnitude: middle })[0].intensity < threshold {
      low = middle
    } else {
      high = middle
    }
  }

  (low, high)
}

test "a cell is announced when it's just at the threshold, and not when it's just short" (
  seed: u64,
) {
  var rng = random.new(seed)
  size = sim.one_of([7.5, 0.5, 30.0])
  placement = Placement {
    north: 35.0,
    west: 137.0,
    cell_height_arcsec: size,
    cell_width_arcsec: size,
  }

  model = any_ground(Config { ..demo, grid: placement })
  quake = Quake {
    origin_time: 0,
    latitude: 34.8 + 0.4 * rng.float(),
    longitude: 136.8 + 0.4 * rng.float(),
    depth_km: 30.0 * rng.float(),
    magnitude: 0.0,
  }

  // A level begins at 450, so a doubt there is settled for the map's sake, and at 437 it isn't.
  threshold = sim.one_of([437, 450])
  (short, enough) = magnitudes_around(threshold, model, quake)
  script = List.filled_by(lanes, k => {
    gap = 1e-7 * F64((1 << (k / 2)) - 1)
    magnitude = if k % 2 == 0 { short - gap } else { enough + gap }
    Bulletin { time: k, news: :estimate(Quake { ..quake, magnitude }) }
  })

  panel_size = sim.one_of([45, 41, 70])
  tiles = Tiling.new(model.grid, View.new(model.grid, [], panel_size, panel_size), 100)
  terms = Batch.new(model, tiles.columns, script)
  zones = tiles.zones.map(area => zone(model, tiles.columns, area, terms))
  found = List.filled_by(lanes, k => forecasts(model, tiles, terms, zones, k))
  expect found[0][0].intensity == threshold - 1 and found[1][0].intensity == threshold

  // The other lanes move off on both sides, where 32-bit rounding can cross the threshold again.
  expect found == script.filter_map(Bulletin.quake).map(near => plain_f32.forecast(model, near))
}
