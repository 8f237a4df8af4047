import sim
import ./config { Placement }
import ./samples { grid_header }

const placement = Placement {
  north: 40.0,
  west: 135.0,
  cell_height_arcsec: 30.0,
  cell_width_arcsec: 45.0,
}

test "each cell is in a patch of its own region, and no patch is empty" (size: u8, zone_cells: u8) {
  var text = grid_header + "9,0,1,a\n"
  for cell in 0..120 {
    if Sim.below(4) > 0 {
      text.add("{cell / 40},{cell % 40},1,{sim.one_of(["a", "b"])}\n")
    }
  }

  ground = grid.parse(text, placement)
  tiling = Tiling.new(ground, View.new(ground, [], 41 + Int(size) / 2, 99), zone_cells)
  var found = Set<(Int, Int, Int, u32)>(), expected = Set<(Int, Int, Int, u32)>()
  for zone in tiling.zones {
    for belt in zone.belts {
      for block in belt.blocks {
        for bin in tiling.columns[block.first_bin..block.end_bin] {
          expect belt.left <= bin.first_pixel and bin.end_pixel <= belt.left + belt.width
          expect block.spans.any(span => span.column < bin.end_cell and bin.first_cell < span.end)
          for span in block.spans {
            for column in max(bin.first_cell, span.column)..min(bin.end_cell, span.end) {
              cell = span.first_cell + column - span.column
              found.add((belt.rows[span.row], column, cell, zone.regions[block.region]))
            }
          }
        }
      }
    }
  }

  for strip in ground.strips {
    for k in 0..Int(strip.size) {
      expected.add((strip.row, strip.column + k, strip.first_cell + k, strip.region))
    }
  }

  expect found == expected
}
