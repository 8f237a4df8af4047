// Arranges the grid's strips so that the cells of one region in one pixel are found together.
//
// Those cells are a *patch*: the part of a block that's in one of the view's column bins. Patches
// aren't stored, so this takes memory only for each strip.
import parallel
import ./grid { Grid, Strip }
import ./view { Bin, View }

pub type Tiling { pub readonly columns: List<Bin>, pub readonly zones: List<Zone> }

// Some neighboring belts, which are one job for a core.
pub data Zone {
  belts: List<Belt>,
  regions: List<u32>,  // The grid's number for each region that's in it.
  pixels: Size,        // The sum of its belts' widths.
}

// The cells of one row bin.
pub data Belt {
  top: Size,
  bottom: Size,
  left: Size,         // The first pixel that has a cell,
  width: Size,        // and how many there are up to the last.
  first_pixel: Size,  // The sum of the widths of the zone's earlier belts.
  rows: List<i32>,    // Those that have cells.
  blocks: List<Block>,
}

// A few strips of one region, which between them have cells in each of a range of column bins.
pub data Block {
  region: Size,  // This is an index into Zone.regions.
  first_bin: Size,
  end_bin: Size,
  spans: List<Span>,
}

// A strip, whose row is an index into Belt.rows.
pub data Span { row: u32, column: u32, end: u32, first_cell: Size }

// A patch looks at all of its block's strips, even those that miss it, so a ragged region is split.
const spans_per_block = 24

// Each zone but the last has at least `zone_cells` cells.
pub fn Tiling.new(grid: Grid, view: View, zone_cells: Int) -> Tiling {
  columns = view.column_bins()
  var zones = List<List<(Bin, [Strip])>>(), cells = zone_cells
  for bin in view.row_bins() {
    strips = grid.strips_in(bin.first_cell, bin.end_cell)
    last = strips.last() else continue
    if cells >= zone_cells {
      zones.push([])
      cells = 0
    }

    zones[zones.size - 1].push((bin, strips))
    cells += last.first_cell + last.size - strips[0].first_cell
  }

  Tiling { zones: parallel.map(zones, belts => Zone.new(belts, columns)), columns }
}

fn Zone.new(rows: [(Bin, [Strip])], columns: [Bin]) -> Zone {
  var belts = List<Belt>(), regions = Map<u32, Size>(), pixels = 0
  for (bin, strips) in rows {
    var numbers = strips.map(strip => strip.row)
    numbers.dedup()
    numbers.shrink_to_fit()
    blocks = in_blocks(strips, numbers, columns, edit regions)
    var left = Int.max_value(), right = 0
    for block in blocks {
      left = min(left, columns[block.first_bin].first_pixel)
      right = max(right, columns[block.end_bin - 1].end_pixel)
    }

    belts.push(Belt {
      top: bin.first_pixel,
      bottom: bin.end_pixel,
      left,
      width: right - left,
      first_pixel: pixels,
      rows: numbers,
      blocks,
    })

    pixels += right - left
  }

  Zone { belts, regions: regions.keys(), pixels }
}

fn in_blocks(
  strips: [Strip],
  rows: [i32],
  columns: [Bin],
  edit regions: Map<u32, Size>,
) -> List<Block> {
  var blocks = List<Block>()
  for strip in strips.sorted_by(strip => (Int(strip.region) << 20) + strip.column) {
    region = regions.get_or_insert(strip.region, regions.size)
    first_bin = columns.partition_point(bin => bin.end_cell <= strip.column)
    end_bin = columns.partition_point(bin => bin.first_cell < strip.end())
    span = Span {
      row: u32(rows.partition_point(row => row < strip.row)),
      column: u32(strip.column),
      end: u32(strip.end()),
      first_cell: strip.first_cell,
    }

    if edit blocks.last() is some(block)
        and block.region == region
        and first_bin <= block.end_bin
        and block.spans.size < spans_per_block {
      block.end_bin = max(block.end_bin, end_bin)
      block.spans.push(span)
    } else {
      blocks.push(Block { region, first_bin, end_bin, spans: [span] })
    }
  }

  for edit block in blocks { block.spans.shrink_to_fit() }
  blocks
}
