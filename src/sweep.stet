// Estimates the intensity and the arrival at every cell of a zone, for a batch of bulletins at
// once, and keeps the worst in each region and in each pixel.
//
// A cell's arrival is kept as X², which orders cells in the same way, until it's reported. Its
// intensity comes from a line that's fitted to the formula for the few pixels around it. Where the
// line's error could change what's reported, the patch is done again with the formula itself, so
// the results are always exactly the formula's.
import masks
import cpu/simd512
import ./batch { Batch, Lane, Margins, by_lane, greater, lanes, lesser }
import ./grid { Cell }
import ./patches { Gathered, Scene, Worst, no_cells }
import ./shade { Pixel, Shade, empty_pixel }
import ./shaking { Forecast, Model, to_i32 }
import ./tiling { Belt, Block, Tiling, Zone }
import ./view { Bin }

part proofs/sweep

// The results for one zone.
pub type Swept { regions: List<Worst>, shades: List<Shade> }

pub fn Swept.empty() -> Swept { Swept { regions: [], shades: [] } }

// Returns the shades of a belt's pixels, from its left, and then at least `spare` other bytes.
pub fn Swept.shades_of(self, zone: Zone, belt: Belt, lane: Lane) -> [Shade] {
  @shades[start_of(zone, belt, lane)..]
}

// Shades are stored and read several at a time, so each lane's are followed by some room.
const spare = 32

fn start_of(zone: Zone, belt: Belt, lane: Int) -> Int {
  lane * (zone.pixels + spare) + belt.first_pixel
}

pub spec fn forecast_at(cell: Cell, model: Model, terms: Batch, k: Lane) -> Forecast {
  forecast_of(terms, k, terms.intensity_at(model, cell, k), terms.square_at(model, cell, k))
}

// The forecast has the highest intensity and the earliest arrival of the region's cells.
pub spec fn is_forecast_for(
  region: Int,
  forecast: Forecast,
  model: Model,
  terms: Batch,
  k: Lane,
) -> Bool {
  if any cell: Cell { model.grid.has(region, cell) } {
    (every cell: Cell {
      own = forecast_at(cell, model, terms, k)
      if model.grid.has(region, cell) {
        own.intensity <= forecast.intensity and own.arrival >= forecast.arrival
      }
    })
      and (any cell: Cell {
        model.grid.has(region, cell)
          and forecast_at(cell, model, terms, k).intensity == forecast.intensity
      })
      and any cell: Cell {
        model.grid.has(region, cell)
          and forecast_at(cell, model, terms, k).arrival == forecast.arrival
      }
  } else {
    forecast.intensity < 0
  }
}

pub spec fn are_forecasts(all: [Forecast], model: Model, terms: Batch, k: Lane) -> Bool {
  opaque
  (every region: u32, cell: Cell {
    if model.grid.has(region, cell) { region < all.size }
  }) and every region, forecast in all { is_forecast_for(region, forecast, model, terms, k) }
}

// A region's forecast reaches a threshold just when any of its cells does.
pub proof fn any_cell_is_enough(all: [Forecast], model: Model, terms: Batch, k: Lane, region: u32) {
  require are_forecasts(all, model, terms, k)

  spec threshold = model.config.threshold.units
  claim (all.get(region) is some(forecast) and forecast.intensity >= threshold) == any cell: Cell {
    model.grid.has(region, cell) and forecast_at(cell, model, terms, k).intensity >= threshold
  }
}

pub spec fn are_swept(zones: [Swept], model: Model, terms: Batch, tiles: Tiling) -> Bool {
  zones.size == tiles.zones.size
    and every z, swept in zones { swept.is_worst_of(model, terms, tiles.zones[z]) }
}

// Returns a forecast for each of the grid's regions, given the results for all the zones.
pub fn forecasts(
  model: Model,
  tiles: Tiling,
  terms: Batch,
  zones: [Swept],
  lane: Lane,
) -> List<Forecast> {
  require zones.size == tiles.zones.size

  spec is_sound = terms.is_sound(model)
    and tiles.is_of(model.grid)
    and are_swept(zones, model, terms, tiles)
    and lane < terms.count
  claim if is_sound { are_forecasts(result, model, terms, lane) }

  // Every region has a cell, which replaces these.
  var all = List.filled(model.grid.regions.size, (F32.min_value(), F32.max_value()))
  for z, area in tiles.zones {
    invariant if is_sound { are_pairs_founded(model, terms, lane, all) }
    invariant every done in 0..z {
      takes_in(all, tiles.zones[done].regions, zones[done].regions, lane)
    }

    prove if is_sound { are_founded(model, terms, area.regions, zones[z].regions) }
    for at, region in area.regions {
      (worst, (highest, nearest)) = (zones[z].regions[at], all[region])
      prove if is_sound {
        is_founded(model, terms, lane, region, worst.intensity[lane], worst.square[lane])
      }

      all[region] = (greater(worst.intensity[lane], highest), lesser(worst.square[lane], nearest))
    }
  }

  prove every region: u32, cell: Cell {
    if is_sound and model.grid.has(region, cell) {
      is_in_pairs(model, terms, lane, region, cell, all)
    }
  } by {
    cell_is_taken_in(model, terms, lane, tiles, zones, all, region, cell)
  }

  prove every region, (highest, nearest) in all {
    if is_sound {
      is_forecast_for(region, forecast_of(terms, lane, highest, nearest), model, terms, lane)
    }
  } by {
    pair_is_forecast(model, terms, lane, region, highest, nearest)
  }

  all.map(((highest, nearest)) => forecast_of(terms, lane, highest, nearest))
}

fn forecast_of(terms: Batch, lane: Lane, intensity: F32, square: F32) -> Forecast {
  Forecast { intensity: to_i32(intensity), arrival: terms.sources[lane].arrival(square) }
}

data Patch { belt: u32, block: u32, bin: u16 }

// A patch whose highest intensity in one lane may be more than was recorded, though not over
// `most`.
data Doubt { patch: Patch, lane: u8, is_level_in_doubt: Bool, most: F32 }

// What's been found so far. Intensities here are whole, and never more than the true ones.
data Findings {
  regions: List<Worst>,
  bins: List<Pixel>,  // For each of the belt's column bins.
  first_bin: Size,
  doubts: List<Doubt>,
}

// In each lane that has an estimate, each region's result covers all of its cells in the zone.
pub spec fn Swept.is_worst_of(self, model: Model, terms: Batch, area: Zone) -> Bool {
  opaque
  are_founded(model, terms, area.regions, @regions) and every region: u32, cell: Cell, k: Lane {
    if area.has(region, cell) and k < terms.count {
      any at, worst in @regions {
        area.regions[at] == region
          and is_covered(model, terms, k, cell, worst.intensity[k], worst.square[k])
      }
    }
  }
}

// This reuses the memory of the zone's results for an earlier batch, if it's given them.
pub fn zone(
  model: Model,
  columns: [Bin],
  area: Zone,
  terms: Batch,
  take earlier: Swept = Swept.empty(),
) -> Swept {
  spec is_sound = terms.is_sound(model)
    and terms.has_bounds_of(model, columns)
    and area.is_part_of(model.grid, columns)
  claim if is_sound { result.is_worst_of(model, terms, area) }

  var found = Findings {
    regions: List.filled(area.regions.size, no_cells),
    bins: [],
    first_bin: 0,
    doubts: [],
  }

  var shades = take earlier.shades
  shades.grow_to(terms.count * (area.pixels + spare), 0)
  scenes = area.belts.map(belt => Scene.new(model, terms, columns, belt))
  prove if is_sound {
    every scene in scenes { can_sweep(scene, area.regions) }
  }

  for at, belt in area.belts {
    invariant if is_sound { are_founded(model, terms, area.regions, found.regions) }
    invariant if is_sound {
      are_all_accounted_for(scenes, at, found.regions, found.doubts)
    }

    spec before = found
    found.first_bin = columns.partition_point(bin => bin.first_pixel < belt.left)
    bins = columns[
      found.first_bin..columns.partition_point(bin => bin.first_pixel < belt.left + belt.width)
    ]
    found.bins.grow_to(bins.size, empty_pixel)
    sweep_belt(scenes[at], at, proof_only(area.regions), edit found)
    store_shades(bins, edit found.bins, terms, area.pixels + spare, edit shades[belt.first_pixel..])
    prove every done in 0..at {
      if is_sound {
        are_accounted_for(
          scenes[done],
          done,
          scenes[done].belt.blocks.size,
          found.regions,
          found.doubts,
        )
      }
    } by {
      stay_accounted_for(scenes[done], done, scenes[done].belt.blocks.size, before, found)
    }
  }

  var swept = Swept { regions: take found.regions, shades }
  swept.settle(found.doubts, proof_only(model), proof_only(terms), area, scenes)
  prove if is_sound { swept.is_worst_of(model, terms, area) } by {
    no_doubt_is_left(swept, model, terms, columns, area, scenes)
  }

  swept
}

// Estimates the doubtful patches again, by the formula itself.
fn Swept.settle(
  edit self,
  doubts: [Doubt],
  model: ProofOnly<Model>,
  terms: ProofOnly<Batch>,
  area: Zone,
  scenes: [Scene],
) {
  spec was_founded = are_founded(model, terms, area.regions, old @regions)
  spec was_accounted_for = are_all_accounted_for(scenes, scenes.size, old @regions, doubts)
  spec is_sound = every scene in scenes {
    can_sweep(scene, area.regions)
      and identical(scene.model, model)
      and identical(scene.terms, terms)
  }

  claim if is_sound and was_founded { are_founded(model, terms, area.regions, @regions) }
  claim if was_accounted_for { are_all_accounted_for(scenes, scenes.size, @regions, []) }

  var scratch = Gathered.new()
  for at, doubt in reverse doubts {
    invariant if was_accounted_for {
      are_all_accounted_for(scenes, scenes.size, @regions, doubts[..at])
    }

    @settle_one(doubt, area, scenes[doubt.patch.belt], edit scratch)
  }
}

inline fn Swept.settle_one(
  edit self,
  doubt: Doubt,
  area: Zone,
  scene: Scene,
  edit scratch: Gathered,
) {
  claim have_worsened(old @regions, @regions) and doubt.is_settled(scene, @regions)
  claim if can_sweep(scene, area.regions)
      and are_founded(scene.model, scene.terms, area.regions, old @regions) {
    are_founded(scene.model, scene.terms, area.regions, @regions)
  }

  block = scene.belt.blocks[doubt.patch.block]
  lane = Lane(doubt.lane)
  edit highest = @regions[block.region].intensity[lane]

  // Most doubts about a region have been settled by a stronger patch since.
  if not doubt.is_level_in_doubt and doubt.most <= highest { return }

  bin = scene.columns[doubt.patch.bin]
  intensity = scene.strongest(block, bin, lane, edit scratch)
  highest = greater(intensity, highest)
  start = start_of(area, scene.belt, lane) - scene.belt.left
  shade.raise_levels(edit @shades[start + bin.first_pixel..start + bin.end_pixel], intensity)
}

// One line serves this many column bins, if that keeps its error within tolerance.
const bins_per_line = 4

// `regions` has the grid's number for each of the zone's regions.
fn sweep_belt(scene: Scene, belt: Int, regions: ProofOnly<List<u32>>, edit found: Findings) {
  claim found.adds_belt(old found, scene, belt, regions)

  model = scene.model
  match model.grid.softness {
    :narrow(narrow) => {
      // An array of this size needs no guard in the loop over cells.
      var by_byte = [F32(0); 256]
      by_byte.copy_from(model.softness_terms)
      sweep_blocks(scene, belt, regions, narrow.low_bytes, byte => by_byte[byte], edit found)
    }
    :hundredths(values) =>
      sweep_blocks(scene, belt, regions, values, value => model.softness_terms[value], edit found)
    :floats(_) => sweep_blocks(scene, belt, regions, model.softness_terms, term => term, edit found)
  }
}

simd fn sweep_blocks<T: Plain>(
  scene: Scene,
  belt: Int,
  regions: ProofOnly<List<u32>>,
  cells: [T],
  term_of: fn(T) -> F32,
  edit found: Findings,
) {
  proved require patches.are_terms_of(scene.model, cells, term_of)
  claim found.adds_belt(old found, scene, belt, regions)

  simd512.enable()
  var worst = [no_cells; bins_per_line]
  for at, block in scene.belt.blocks {
    // Each cell so far is covered by its region's result, or else by a doubt.
    invariant found.adds_blocks(old found, scene, belt, at, regions)

    spec before = found
    spec number = regions.get(block.region) else 0
    spec is_sound = can_sweep_block(scene, block, number)
    prove if is_sound { scene.is_in_grid(block) }
    var region = found.regions[block.region], first = block.first_bin, count = bins_per_line
    spec start = Tally { region, doubts: found.doubts }
    while first < block.end_bin {
      end = min(first + count, block.end_bin)
      line = scene.line_for(first, end)
      if count > 1 and scene.rough_lanes(line) > 0 {
        count /= 2
        continue
      }

      margins = scene.estimate(block, first, end, line, cells, term_of, edit worst)
      for bin in first..end {
        spec so_far = Tally { region, doubts: found.doubts }
        patch = Patch { belt: u32(belt), block: u32(at), bin: u16(bin) }
        edit pixel = found.bins[bin - found.first_bin]
        record(
          patch,
          worst[bin - first],
          margins,
          scene.terms.count,
          edit region,
          edit pixel,
          edit found.doubts,
        )
        proof adds_one_more(
          scene,
          patch,
          number,
          worst[bin - first],
          margins,
          start,
          so_far,
          Tally { region, doubts: found.doubts },
        )
      }

      (first, count) = (end, min(2 * count, bins_per_line))
    }

    spec tally = Tally { region, doubts: found.doubts }
    found.regions[block.region] = region
    proof adds_whole_block(scene, belt, at, regions, first, tally, old found, before, found)
  }
}

// Gives the patch's region and its pixel the intensity that it surely has, and adds a doubt for
// each of the first `count` lanes where it may have more than either of them.
inline fn record(
  patch: Patch,
  worst: Worst,
  margins: Margins,
  count: Size,
  edit region: Worst,
  edit pixel: Pixel,
  edit doubts: List<Doubt>,
) {
  claim Tally { region, doubts }.records(
    Tally { region: old region, doubts: old doubts },
    patch,
    worst,
    margins,
    count,
  )

  least = by_lane(k => margins.least(k, worst.intensity[k]))
  most = by_lane(k => margins.most(k, worst.intensity[k]))
  level = by_lane(k => shade.level_of(least[k]))
  region.take_in(least, worst.square)
  pixel.take_in(level, worst.square)

  for_level = masks.bitmask_x32(k => shade.is_above_level(most[k], level[k]))
  for_region = masks.bitmask_x32(k => most[k] > region.intensity[k])
  var doubted = u64(for_level) | u64(for_region)
  while masks.first_set_bit(doubted) < count {
    invariant are_kept(old doubts, doubts)
    invariant every k: Lane {
      if most[k] > region.intensity[k] {
        has_bit(doubted, k) or has_doubt(doubts, patch, k, most[k])
      }
    }

    lane = masks.first_set_bit(doubted)
    is_level_in_doubt = (for_level >> lane) & 1 == 1
    doubts.push(Doubt { patch, lane: u8(lane), is_level_in_doubt, most: most[lane] })
    doubted = masks.clear_first_set_bit(doubted)
  }
}

// Writes a belt's shades for each lane, `stride` apart, and clears `found` for the next belt.
simd fn store_shades(
  bins: [Bin],
  edit found: [Pixel],
  terms: Batch,
  stride: Size,
  edit shades: [Shade],
) {
  simd512.enable()

  // Each lane's shades are gathered in a word, and stored four at a time.
  var four = [u32(0); lanes], pixels = 0
  for at, bin in bins {
    shade_in_lane = found[at].shades(terms.band_starts)
    found[at] = empty_pixel
    for _ in bin.first_pixel..bin.end_pixel {
      for k in 0..lanes { four[k] = (four[k] >> 8) | (shade_in_lane[k] <<% 24) }
      pixels += 1
      if pixels % 4 == 0 {
        for k in 0..terms.count { shades.store_le32(k * stride + pixels - 4, four[k]) }
      }
    }
  }

  left_over = pixels % 4
  if left_over == 0 { return }
  for k in 0..terms.count {
    shades.store_le32(k * stride + pixels - left_over, four[k] >> (32 - 8 * left_over))
  }
}
