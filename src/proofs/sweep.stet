// The lemmas behind the claims in sweep.stet, and the terms that only its proofs use.
part of sweep

// Some cell of the region is at least this strong, and some cell is just this near, or else none
// has been found yet.
spec fn is_founded(
  model: Model,
  terms: Batch,
  k: Lane,
  region: Int,
  intensity: F32,
  square: F32,
) -> Bool {
  (intensity <= patches.no_intensity or any cell: Cell {
    model.grid.has(region, cell) and intensity <= terms.intensity_at(model, cell, k)
  })
    and square <= F32.max_value()
    and (identical(square, F32.max_value()) or any cell: Cell {
      model.grid.has(region, cell) and identical(square, terms.square_at(model, cell, k))
    })
}

spec fn is_founded_in_all_lanes(model: Model, terms: Batch, region: Int, worst: Worst) -> Bool {
  opaque
  every k: Lane {
    is_founded(model, terms, k, region, worst.intensity[k], worst.square[k])
  }
}

spec fn are_founded(model: Model, terms: Batch, regions: [u32], found: [Worst]) -> Bool {
  found.size == regions.size
    and every at, worst in found { is_founded_in_all_lanes(model, terms, regions[at], worst) }
}

// The cell is no stronger and no nearer than this.
spec fn is_covered(
  model: Model,
  terms: Batch,
  k: Lane,
  cell: Cell,
  intensity: F32,
  square: F32,
) -> Bool {
  not (terms.intensity_at(model, cell, k) > intensity or terms.square_at(model, cell, k) < square)
}

spec fn Doubt.is_about(self, scene: Scene, belt: Int, block: Int, cell: Cell, k: Lane) -> Bool {
  @patch.belt == belt
    and @patch.block == block
    and @lane == k
    and scene.columns.get(@patch.bin) is some(bin)
    and bin.has(cell.column)
    and scene.terms.intensity_at(scene.model, cell, k) <= @most
}

// What's recorded for the cell's region covers it, or will once the doubts are settled.
spec fn is_accounted_for(
  scene: Scene,
  belt: Int,
  block: Int,
  cell: Cell,
  region: Worst,
  doubts: [Doubt],
) -> Bool {
  opaque
  every k: Lane {
    if k < scene.terms.count {
      not (scene.terms.square_at(scene.model, cell, k) < region.square[k])
        and (not (scene.terms.intensity_at(scene.model, cell, k) > region.intensity[k])
          or any doubt in doubts { doubt.is_about(scene, belt, block, cell, k) })
    }
  }
}

// That's so of each cell in the belt's first few blocks.
spec fn are_accounted_for(
  scene: Scene,
  belt: Int,
  blocks: Int,
  regions: [Worst],
  doubts: [Doubt],
) -> Bool {
  opaque
  every at, block in scene.belt.blocks {
    every cell: Cell {
      if at < blocks and block.has(scene.belt.rows, cell) {
        block.region < regions.size
          and is_accounted_for(scene, belt, at, cell, regions[block.region], doubts)
      }
    }
  }
}

spec fn has_worsened(before: Worst, after: Worst) -> Bool {
  every k: Lane {
    (identical(after.intensity[k], before.intensity[k]) or after.intensity[k] > before.intensity[k])
      and (identical(after.square[k], before.square[k]) or after.square[k] < before.square[k])
  }
}

spec fn have_worsened(before: [Worst], after: [Worst]) -> Bool {
  after.size == before.size and every at in 0..after.size { has_worsened(before[at], after[at]) }
}

spec fn are_kept(before: [Doubt], after: [Doubt]) -> Bool {
  before.size <= after.size and every at, doubt in before { identical(after[at], doubt) }
}

spec fn Findings.extends(self, before: Findings) -> Bool {
  have_worsened(before.regions, @regions) and are_kept(before.doubts, @doubts)
}

proof fn stay_accounted_for(
  scene: Scene,
  belt: Int,
  blocks: Int,
  before: Findings,
  after: Findings,
) {
  require after.extends(before)
    and are_accounted_for(scene, belt, blocks, before.regions, before.doubts)
  claim are_accounted_for(scene, belt, blocks, after.regions, after.doubts)
}

// The floats are as assumed, and the tiling has done its job.
spec fn can_sweep_block(scene: Scene, block: Block, region: Int) -> Bool {
  scene.is_sound() and block.is_binned(scene.columns) and every cell: Cell {
    if block.has(scene.belt.rows, cell) { scene.model.grid.has(region, cell) }
  }
}

spec fn can_sweep(scene: Scene, regions: [u32]) -> Bool {
  opaque
  every block in scene.belt.blocks {
    block.region < regions.size and can_sweep_block(scene, block, regions[block.region])
  }
}

// What sweeping one block changes.
spec data Tally { region: Worst, doubts: List<Doubt> }

spec fn has_doubt(doubts: [Doubt], patch: Patch, k: Lane, most: F32) -> Bool {
  any doubt in doubts {
    doubt.patch == patch and doubt.lane == k and identical(doubt.most, most)
  }
}

spec fn Tally.records(
  self,
  before: Tally,
  patch: Patch,
  worst: Worst,
  margins: Margins,
  count: Int,
) -> Bool {
  opaque
  are_kept(before.doubts, @doubts) and every k: Lane {
    (least, most) = (margins.least(k, worst.intensity[k]), margins.most(k, worst.intensity[k]))
    identical(@region.intensity[k], greater(least, before.region.intensity[k]))
      and identical(@region.square[k], lesser(worst.square[k], before.region.square[k]))
      and if k < count and most > @region.intensity[k] { has_doubt(@doubts, patch, k, most) }
  }
}

// The block's patches have been recorded since the start, up to the bin `end`.
spec fn Tally.adds_bins(
  self,
  start: Tally,
  scene: Scene,
  belt: Int,
  at: Int,
  region: Int,
  end: Int,
) -> Bool {
  opaque
  has_worsened(start.region, @region)
    and are_kept(start.doubts, @doubts)
    and if scene.belt.blocks.get(at) is some(block)
        and can_sweep_block(scene, block, region)
        and is_founded_in_all_lanes(scene.model, scene.terms, region, start.region) {
          is_founded_in_all_lanes(scene.model, scene.terms, region, @region)
            and every number, bin in scene.columns {
              every cell: Cell {
                if block.first_bin <= number < end and scene.has(block.spans, bin, cell) {
                  is_accounted_for(scene, belt, at, cell, @region, @doubts)
                }
              }
            }
        }
}

proof fn adds_one_more(
  scene: Scene,
  patch: Patch,
  region: Int,
  worst: Worst,
  margins: Margins,
  start: Tally,
  before: Tally,
  after: Tally,
) {
  require patch.block < scene.belt.blocks.size and patch.bin < scene.columns.size

  spec block = scene.belt.blocks[patch.block]
  spec bin = scene.columns[patch.bin]

  require before.adds_bins(start, scene, patch.belt, patch.block, region, patch.bin)
  require after.records(before, patch, worst, margins, scene.terms.count)
  require if can_sweep_block(scene, block, region) {
    every k: Lane { scene.is_worst(block, bin, worst, margins, k) }
  }

  claim after.adds_bins(start, scene, patch.belt, patch.block, region, patch.bin + 1)

  unfold after.records(before, patch, worst, margins, scene.terms.count)
  if can_sweep_block(scene, block, region)
      and is_founded_in_all_lanes(scene.model, scene.terms, region, start.region) {
    prove every k: Lane {
      is_founded(
        scene.model,
        scene.terms,
        k,
        region,
        after.region.intensity[k],
        after.region.square[k],
      )
    } by {
      unfold scene.is_worst(block, bin, worst, margins, k)
    }

    prove every cell: Cell, k: Lane {
      if scene.has(block.spans, bin, cell) {
        scene.terms.intensity_at(scene.model, cell, k) <= margins.most(k, worst.intensity[k])
          and not (scene.terms.square_at(scene.model, cell, k) < worst.square[k])
      }
    }

    prove every cell: Cell {
      if scene.has(block.spans, bin, cell)
          or is_accounted_for(scene, patch.belt, patch.block, cell, before.region, before.doubts) {
        is_accounted_for(scene, patch.belt, patch.block, cell, after.region, after.doubts)
      }
    }
  }
}

// The belt's first few blocks have been recorded since `before`.
spec fn Findings.adds_blocks(
  self,
  before: Findings,
  scene: Scene,
  belt: Int,
  blocks: Int,
  regions: [u32],
) -> Bool {
  @extends(before)
    and if can_sweep(scene, regions)
        and are_founded(scene.model, scene.terms, regions, before.regions) {
          are_founded(scene.model, scene.terms, regions, @regions)
            and are_accounted_for(scene, belt, blocks, @regions, @doubts)
        }
}

spec fn Findings.adds_belt(
  self,
  before: Findings,
  scene: Scene,
  belt: Int,
  regions: [u32],
) -> Bool {
  @adds_blocks(before, scene, belt, scene.belt.blocks.size, regions)
}

proof fn adds_whole_block(
  scene: Scene,
  belt: Int,
  at: Size,
  regions: [u32],
  end: Int,
  tally: Tally,
  start: Findings,
  before: Findings,
  after: Findings,
) {
  require at < scene.belt.blocks.size and before.adds_blocks(start, scene, belt, at, regions)

  spec block = scene.belt.blocks[at]
  spec region = regions.get(block.region) else 0

  require block.region < before.regions.size and end >= block.end_bin

  spec first = Tally { region: before.regions[block.region], doubts: before.doubts }

  require tally.adds_bins(first, scene, belt, at, region, end)
  require identical(after.doubts, tally.doubts)
  require identical(after.regions, before.regions.with_item_at(block.region, tally.region))

  claim after.adds_blocks(start, scene, belt, at + 1, regions)

  unfold tally.adds_bins(first, scene, belt, at, region, end)
  prove after.extends(before)
  if can_sweep(scene, regions) and are_founded(scene.model, scene.terms, regions, start.regions) {
    prove block.region < regions.size and can_sweep_block(scene, block, region)
    stay_accounted_for(scene, belt, at, before, after)
    prove is_founded_in_all_lanes(scene.model, scene.terms, region, first.region)
    prove every cell: Cell {
      if block.has(scene.belt.rows, cell) {
        any number, bin in scene.columns {
          block.first_bin <= number < end and scene.has(block.spans, bin, cell)
        }
      }
    }

    prove every cell: Cell {
      if block.has(scene.belt.rows, cell) {
        is_accounted_for(scene, belt, at, cell, tally.region, tally.doubts)
      }
    }

    unfold are_accounted_for(scene, belt, at, after.regions, after.doubts)
    unfold are_accounted_for(scene, belt, at + 1, after.regions, after.doubts)
  }
}

spec fn are_all_accounted_for(
  scenes: [Scene],
  belts: Int,
  regions: [Worst],
  doubts: [Doubt],
) -> Bool {
  every belt, scene in scenes {
    if belt < belts {
      are_accounted_for(scene, belt, scene.belt.blocks.size, regions, doubts)
    }
  }
}

// No cell that the doubt is about is stronger than its region.
spec fn Doubt.is_settled(self, scene: Scene, regions: [Worst]) -> Bool {
  scene.belt.blocks.get(@patch.block) is some(block)
    and block.region < regions.size
    and every cell: Cell, k: Lane {
      if block.has(scene.belt.rows, cell) and @is_about(scene, @patch.belt, @patch.block, cell, k) {
        not (scene.terms.intensity_at(scene.model, cell, k) > regions[block.region].intensity[k])
      }
    }
}

proof fn no_doubt_is_left(
  swept: Swept,
  model: Model,
  terms: Batch,
  columns: [Bin],
  area: Zone,
  scenes: [Scene],
) {
  require scenes.size == area.belts.size
    and every at, scene in scenes { scene.is_of(model, terms, columns, area.belts[at]) }
  require are_founded(model, terms, area.regions, swept.regions)
  require are_all_accounted_for(scenes, scenes.size, swept.regions, [])
  claim swept.is_worst_of(model, terms, area)
}

// A pair is a region's highest intensity and its least X², in one lane.
spec fn are_pairs_founded(model: Model, terms: Batch, k: Lane, pairs: [(F32, F32)]) -> Bool {
  every region, pair in pairs { is_founded(model, terms, k, region, pair.0, pair.1) }
}

spec fn takes_in(pairs: [(F32, F32)], regions: [u32], found: [Worst], k: Lane) -> Bool {
  every at, region in regions {
    region < pairs.size
      and at < found.size
      and not (found[at].intensity[k] > pairs[region].0 or found[at].square[k] < pairs[region].1)
  }
}

spec fn is_in_pairs(
  model: Model,
  terms: Batch,
  k: Lane,
  region: u32,
  cell: Cell,
  pairs: [(F32, F32)],
) -> Bool {
  region < pairs.size and is_covered(model, terms, k, cell, pairs[region].0, pairs[region].1)
}

proof fn cell_is_taken_in(
  model: Model,
  terms: Batch,
  k: Lane,
  tiles: Tiling,
  zones: [Swept],
  pairs: [(F32, F32)],
  region: u32,
  cell: Cell,
) {
  require tiles.is_of(model.grid) and are_swept(zones, model, terms, tiles) and k < terms.count
  require every z, swept in zones { takes_in(pairs, tiles.zones[z].regions, swept.regions, k) }
  require model.grid.has(region, cell)
  claim is_in_pairs(model, terms, k, region, cell, pairs)

  if tiles.zones.find_where(area => area.has(region, cell)) is some(z) {
    unfold zones[z].is_worst_of(model, terms, tiles.zones[z])
    prove every at, worst in zones[z].regions {
      is_founded(model, terms, k, tiles.zones[z].regions[at], worst.intensity[k], worst.square[k])
    }
  }
}

proof fn pair_is_forecast(
  model: Model,
  terms: Batch,
  k: Lane,
  region: Int,
  highest: F32,
  nearest: F32,
) {
  require terms.is_sound(model) and is_founded(model, terms, k, region, highest, nearest)
  require every cell: Cell {
    if model.grid.has(region, cell) { is_covered(model, terms, k, cell, highest, nearest) }
  }

  claim is_forecast_for(region, forecast_of(terms, k, highest, nearest), model, terms, k)

  prove every cell: Cell {
    if model.grid.has(region, cell) {
      terms.intensity_at(model, cell, k) <= highest
        and nearest <= terms.square_at(model, cell, k) < F32.max_value()
    }
  } by {
    cell_is_finite(model, terms, k, cell)
  }

  prove every cell: Cell {
    intensity = terms.intensity_at(model, cell, k)
    (if intensity <= highest { to_i32(intensity) <= to_i32(highest) })
      and if highest <= intensity { to_i32(highest) <= to_i32(intensity) }
  } by {
    keeps_order(terms.intensity_at(model, cell, k), highest)
  }

  prove terms.is_in_range(model)
  prove every cell: Cell {
    if model.grid.has(region, cell) { 0.0 <= terms.square_at(model, cell, k) <= 1e10 }
  } by {
    cell_is_finite(model, terms, k, cell)
  }

  prove every cell: Cell {
    if model.grid.has(region, cell) {
      terms.sources[k].arrival(nearest) <= terms.sources[k].arrival(terms.square_at(model, cell, k))
    }
  } by {
    nearer_is_sooner(terms.sources[k], nearest, terms.square_at(model, cell, k))
  }

  prove if highest <= patches.no_intensity { to_i32(highest) == -(1 << 30) }
}

proof fn nearer_is_sooner(source: shaking.Source, near: F32, far: F32) {
  require 0.0 <= near <= far <= 1e10 and 0.0 <= source.ms_per_km <= 1e4
  claim source.arrival(near) <= source.arrival(far)

  root_keeps_order(near, far)

  (soon, late) = (near.sqrt() * source.ms_per_km, far.sqrt() * source.ms_per_km)
  rounding_keeps_order(soon, late)
  keeps_order(soon.round_half_even(), late.round_half_even())
}

proof fn root_keeps_order(a: F32, b: F32) {
  require 0.0 <= a <= b
  claim a.sqrt() <= b.sqrt()
}

proof fn rounding_keeps_order(a: F32, b: F32) {
  require 0.0 <= a <= b <= 1e10

  // From 2²³ on, every F32 is whole.
  claim a.round_half_even() <= b.round_half_even() by { cases a < 8_388_608.0, b < 8_388_608.0 }
}

proof fn keeps_order(a: F32, b: F32) {
  claim if a <= b { to_i32(a) <= to_i32(b) }
  claim if b <= a { to_i32(b) <= to_i32(a) }
}

proof fn cell_is_finite(model: Model, terms: Batch, k: Lane, cell: Cell) {
  require terms.is_sound(model) and model.grid.has_cell(cell)
  claim 0.0 <= terms.square_at(model, cell, k) <= 1e10
    and terms.intensity_at(model, cell, k) <= F32.infinity()

  prove terms.is_in_range(model)

  unfold terms.square_at(model, cell, k)
  row = terms.row_at(model, cell.row)
  prove -1e9 <= row.offset[k] <= 1e9
    and 0.0 <= row.scale[k] <= 1e9
    and 0.0 <= terms.column_at(model, cell.column, k) <= 1.0
  prove terms.square_at(model, cell, k) <= 1e10
}
