// Arranges the grid's strips so that the cells of one region in one pixel are found together.
//
// Those cells are a *patch*: the part of a block that's in one of the view's column bins. Patches
// aren't stored, so this takes memory only for each strip.
import parallel
import ./grid { Cell, Extent, Grid, Strip, is_in_region, is_north_to_south }
import ./view { Bin, View, check_covers, covers }

pub type Tiling { pub readonly columns: List<Bin>, pub readonly zones: List<Zone> }

// Some neighboring belts, which are one job for a core.
pub data Zone {
  belts: List<Belt>,
  regions: List<u32>,  // The grid's number for each region that's in it.
  pixels: Size,        // The sum of its belts' widths.
}

// The cells of one row bin.
pub data Belt {
  top: Size,
  bottom: Size,
  left: Size,         // The first pixel that has a cell,
  width: Size,        // and how many there are up to the last.
  first_pixel: Size,  // The sum of the widths of the zone's earlier belts.
  rows: List<i32>,    // Those that have cells.
  blocks: List<Block>,
}

// A few strips of one region, which between them have cells in each of a range of column bins.
pub data Block {
  region: Size,  // This is an index into Zone.regions.
  first_bin: Size,
  end_bin: Size,
  spans: List<Span>,
}

// A strip, whose row is an index into Belt.rows.
pub data Span { row: u32, column: u32, end: u32, first_cell: Size }

// A patch looks at all of its block's strips, even those that miss it, so a ragged region is split.
const spans_per_block = 24

pub spec fn Span.has(self, rows: [i32], cell: Cell) -> Bool {
  rows.get(@row) == cell.row
    and @column <= cell.column < @end
    and cell.index == @first_cell + cell.column - @column
}

pub spec fn Block.has(self, rows: [i32], cell: Cell) -> Bool {
  any span in @spans { span.has(rows, cell) }
}

// Each of its cells is in one of its patches.
pub spec fn Block.is_binned(self, columns: [Bin]) -> Bool {
  every span in @spans { span.is_in_bins(columns, @first_bin, @end_bin) }
}

spec fn Span.is_in_bins(self, columns: [Bin], first: Int, end: Int) -> Bool {
  every column in Int(@column)..Int(@end) {
    any at, bin in columns { first <= at < end and bin.has(column) }
  }
}

spec fn is_in_blocks(
  blocks: [Block],
  rows: [i32],
  regions: [u32],
  region: Int,
  cell: Cell,
) -> Bool {
  any block in blocks {
    block.region < regions.size and regions[block.region] == region and block.has(rows, cell)
  }
}

spec fn is_in_belts(belts: [Belt], regions: [u32], region: Int, cell: Cell) -> Bool {
  any belt in belts { is_in_blocks(belt.blocks, belt.rows, regions, region, cell) }
}

// `region` is the grid's number for it.
pub spec fn Zone.has(self, region: Int, cell: Cell) -> Bool {
  is_in_belts(@belts, @regions, region, cell)
}

pub spec fn Belt.is_binned(self, columns: [Bin], regions: Int) -> Bool {
  every block in @blocks { block.region < regions and block.is_binned(columns) }
}

pub spec fn Zone.is_binned(self, columns: [Bin]) -> Bool {
  every belt in @belts { belt.is_binned(columns, @regions.size) }
}

pub spec fn Zone.is_part_of(self, grid: Grid, columns: [Bin]) -> Bool {
  @is_binned(columns) and every region: u32, cell: Cell {
    if @has(region, cell) { grid.has(region, cell) }
  }
}

// Each of the grid's cells is in a patch of its own region, with its own place and softness, and no
// patch has any other cell.
pub spec fn Tiling.is_of(self, grid: Grid) -> Bool {
  (every zone in @zones { zone.is_binned(@columns) }) and every region: u32, cell: Cell {
    grid.has(region, cell) == any zone in @zones { zone.has(region, cell) }
  }
}

// Each zone but the last has at least `zone_cells` cells.
pub fn Tiling.new(grid: Grid, view: View, zone_cells: Int) -> Tiling {
  claim result.is_of(grid)

  (rows, columns) = (view.row_bins(), view.column_bins())
  check_covers(rows, grid.rows)
  check_covers(columns, grid.columns)
  groups = in_groups(grid, rows, zone_cells)
  zones = parallel.map(groups, group => Zone.new(grid, group, columns))
  Tiling { zones, columns }
}

spec fn has_row(bins: [Bin], row: Int) -> Bool {
  any bin in bins { bin.has(row) }
}

spec fn Zone.is_of(self, grid: Grid, rows: [Bin]) -> Bool {
  every region: u32, cell: Cell {
    @has(region, cell) == (grid.has(region, cell) and has_row(rows, cell.row))
  }
}

// Returns the row bins of each zone, without those that have no cells.
fn in_groups(grid: Grid, rows: [Bin], zone_cells: Int) -> List<List<Bin>> {
  claim every strip in grid.strips {
    if has_row(rows, strip.row) {
      any group in result { has_row(group, strip.row) }
    }
  }

  var groups = List<List<Bin>>(), group = List<Bin>(), cells = 0
  for at, bin in rows {
    invariant every strip in grid.strips {
      if has_row(rows[..at], strip.row) {
        has_row(group, strip.row) or any full in groups { has_row(full, strip.row) }
      }
    }

    strips = grid.strips_in(bin.first_cell, bin.end_cell)
    last = strips.last() else continue
    group.push(bin)
    cells += last.first_cell + last.size - strips[0].first_cell
    if cells >= zone_cells {
      groups.push(group)
      (group, cells) = ([], 0)
    }
  }

  if not group.is_empty() { groups.push(group) }
  groups
}

fn Zone.new(grid: Grid, rows: [Bin], columns: [Bin]) -> Zone {
  claim if covers(columns, grid.columns) { result.is_binned(columns) }
  claim result.is_of(grid, rows)

  var belts = List<Belt>(), regions = Numbering {}, pixels = 0
  for at, bin in rows {
    invariant every belt in belts {
      every block in belt.blocks { block.region < regions.all.size }
    }

    invariant every region: u32, cell: Cell {
      is_in_belts(belts, regions.all, region, cell)
        == (grid.has(region, cell) and has_row(rows[..at], cell.row))
    }

    strips = grid.strips_in(bin.first_cell, bin.end_cell)
    numbers = rows_of(strips)
    blocks = in_blocks(strips, numbers, columns, proof_only(grid.columns), edit regions)

    var left = Int.max_value(), right = 0
    for block in blocks {
      left = min(left, columns[block.first_bin].first_pixel)
      right = max(right, columns[block.end_bin - 1].end_pixel)
    }

    belts.push(Belt {
      top: bin.first_pixel,
      bottom: bin.end_pixel,
      left,
      width: right - left,
      first_pixel: pixels,
      rows: numbers,
      blocks,
    })

    pixels += right - left
  }

  Zone { belts, regions: regions.all, pixels }
}

// Numbers a zone's regions from 0, as they're met.
type Numbering { all: List<u32> = [], numbers: Map<u32, Size> = Map() }
  claim every region, number in @numbers { @all.get(number) == region }

fn Numbering.number_of(edit self, region: u32) -> Size {
  claim @all.get(result) == region and (old @all).is_prefix_of(@all)

  if @numbers.get(region) is some(number) { return number }
  @numbers[region] = @all.size
  @all.push(region)
  @all.size - 1
}

spec fn is_rising(rows: [i32]) -> Bool {
  every j in 0..rows.size {
    every i in 0..j { rows[i] <= rows[j] }
  }
}

fn rows_of(strips: [Strip]) -> List<i32> {
  proved require is_north_to_south(strips)
  claim is_rising(result) and every strip in strips { result.has(strip.row) }

  var rows = strips.map(strip => strip.row)
  rows.dedup()
  rows.shrink_to_fit()
  rows
}

fn in_blocks(
  strips: [Strip],
  rows: [i32],
  columns: [Bin],
  extent: ProofOnly<Extent>,
  edit regions: Numbering,
) -> List<Block> {
  proved require is_rising(rows)
    and every strip in strips { rows.has(strip.row) and strip.is_within(extent) }
  claim (old regions.all).is_prefix_of(regions.all)
  claim every block in result { block.region < regions.all.size }
  claim if covers(columns, extent) {
    every block in result { block.is_binned(columns) }
  }

  claim every region: u32, cell: Cell {
    is_in_blocks(result, rows, regions.all, region, cell) == is_in_region(strips, region, cell)
  }

  var blocks = List<Block>()
  sorted = strips.sorted_by(strip => strip.key_within(strip.region))
  for at, strip in sorted {
    invariant every block in blocks { block.region < regions.all.size }
    invariant if covers(columns, extent) {
      every block in blocks { block.is_binned(columns) }
    }

    invariant every region: u32, cell: Cell {
      is_in_blocks(blocks, rows, regions.all, region, cell)
        == is_in_region(sorted[..at], region, cell)
    }

    number = regions.number_of(strip.region)
    first_bin = columns.partition_point(bin => bin.end_cell <= strip.column)
    end_bin = columns.partition_point(bin => bin.first_cell < strip.end())
    span = Span.new(strip, rows)
    if edit blocks.last() is some(block)
        and block.region == number
        and block.first_bin <= first_bin <= block.end_bin
        and block.spans.size < spans_per_block {
      block.end_bin = max(block.end_bin, end_bin)
      block.spans.push(span)
    } else {
      blocks.push(Block { region: number, first_bin, end_bin, spans: [span] })
    }
  }

  for edit block in blocks { block.spans.shrink_to_fit() }
  blocks
}

inline fn Span.new(strip: Strip, rows: [i32]) -> Span {
  proved require is_rising(rows) and rows.has(strip.row)
  claim rows.get(result.row) == strip.row
    and result.column == strip.column
    and result.end == strip.column + strip.size
    and result.first_cell == strip.first_cell

  Span {
    row: u32(rows.partition_point(row => row < strip.row)),
    column: u32(strip.column),
    end: u32(strip.end()),
    first_cell: strip.first_cell,
  }
}
