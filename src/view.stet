// Fits the grid to a panel of pixels, north up.
//
// A cell always gets at least one pixel, and a pixel that several cells share shows the worst of
// them, so shrinking a large grid never hides a cell in danger.
import ./bulletins { Quake }
import ./grid { Extent, Grid }

// The pixels around the edge that are kept clear, so that a mark or an outline has room.
pub const margin = 20

// Turns rows, or columns, into pixels.
type Axis { origin: F64, pixels_per_cell: F64, first: Int, edges: List<i32> }

// Centers the cells from `low` to `high` in `size` pixels.
fn Axis.new(cells: Extent, low: F64, high: F64, pixels_per_cell: F64, size: Int) -> Axis {
  origin = F64(size) / 2.0 - pixels_per_cell * (low + high) / 2.0
  edges = List.filled_by(cells.last - cells.first + 2, k => {
    edge = origin + pixels_per_cell * F64(cells.first + k)
    i32(edge.round().to_int(0, size - 1) else panic("the grid was fitted to the panel"))
  })

  Axis { origin, pixels_per_cell, first: cells.first, edges }
}

// Returns a cell's first pixel, and the one after its last.
fn Axis.span(self, cell: Int) -> (Int, Int) {
  start = Int(@edges[cell - @first])
  (start, max(start + 1, @edges[cell - @first + 1]))
}

// Some pixels along an axis, and the rows or columns that each of them shows.
pub data Bin { first_pixel: Size, end_pixel: Size, first_cell: Size, end_cell: Size }

pub spec fn Bin.has(self, position: Int) -> Bool { @first_cell <= position < @end_cell }

// The bins are in order, and leave out none of the rows or columns.
pub spec fn covers(bins: [Bin], cells: Extent) -> Bool {
  (every j in 0..bins.size {
    every i in 0..j {
      bins[i].first_cell <= bins[j].first_cell and bins[i].end_cell <= bins[j].end_cell
    }
  })
    and every position in cells.first..cells.last + 1 {
      any bin in bins { bin.has(position) }
    }
}

// Bins are fitted in floats, and a cell that was in none would go unestimated.
pub fn check_covers(bins: [Bin], cells: Extent) {
  claim covers(bins, cells)

  var first = 0, end = Int(cells.first)
  for bin in bins {
    if not (first <= bin.first_cell <= end <= bin.end_cell) { panic("each bin follows the last") }
    (first, end) = (bin.first_cell, bin.end_cell)
  }

  if end <= cells.last { panic("the bins reach the last cell") }
}

// No two bins share a pixel. They can share a cell, if it's almost exactly a pixel in size.
fn Axis.bins(self) -> List<Bin> {
  var bins = List<Bin>()
  for cell in @first..@first + @edges.size - 1 {
    (start, end) = @span(cell)
    for pixel in start..end {
      if edit bins.get(pixel - @edges[0]) is some(bin) {
        bin.end_cell = cell + 1
      } else {
        bins.push(Bin {
          first_pixel: pixel,
          end_pixel: pixel + 1,
          first_cell: cell,
          end_cell: cell + 1,
        })
      }
    }
  }

  bins
    .chunks_by(bin => (bin.first_cell, bin.end_cell))
    .map(alike => Bin { ..alike[0], end_pixel: alike[0].first_pixel + alike.size })
}

// Returns none for a position that's off the panel, or in the outer half of its margin.
fn Axis.pixel_at(self, position: F64, size: Int) -> Int? {
  (@origin + @pixels_per_cell * position).round().to_int(margin / 2, size - margin / 2)
}

pub type View { pub readonly width: Size, pub readonly height: Size, across: Axis, down: Axis }

// The view takes in every epicenter that's near the grid, since most are offshore. It stays the
// same for the whole drill, so that the land doesn't move from one map to the next.
pub fn View.new(grid: Grid, quakes: [Quake], width: Size, height: Size) -> View {
  require width > 2 * margin, height > 2 * margin

  var west = F64(grid.columns.first), east = F64(grid.columns.last + 1)
  var north = F64(grid.rows.first), south = F64(grid.rows.last + 1)

  // A cell's width on the ground, where its height is 1. That of a row at a pole would be 0.
  narrowing = max(grid.latitude_at((north + south) / 2.0).to_radians().cos(), 0.01)
  cell_width = narrowing * grid.placement.cell_width_arcsec / grid.placement.cell_height_arcsec

  reach = 1.5 * max((east - west) * cell_width, south - north)
  (middle_column, middle_row) = ((west + east) / 2.0, (north + south) / 2.0)
  for quake in quakes {
    (column, row) = position_of(grid, quake)
    if ((column - middle_column) * cell_width).hypot(row - middle_row) > reach { continue }
    (west, east) = (min(west, column), max(east, column))
    (north, south) = (min(north, row), max(south, row))
  }

  scale = min(
    F64(width - 2 * margin) / ((east - west) * cell_width),
    F64(height - 2 * margin) / (south - north),
  )
  View {
    width,
    height,
    across: Axis.new(grid.columns, west, east, scale * cell_width, width),
    down: Axis.new(grid.rows, north, south, scale, height),
  }
}

// Returns the epicenter's column and row, going the short way around the Earth from the grid.
fn position_of(grid: Grid, quake: Quake) -> (F64, F64) {
  middle_column = F64(grid.columns.first + grid.columns.last + 1) / 2.0
  degrees_east =
    (quake.longitude - grid.longitude_at(middle_column) + 180.0).floor_mod(360.0) - 180.0
  (
    middle_column + degrees_east * 3600.0 / grid.placement.cell_width_arcsec,
    (grid.placement.north - quake.latitude) * 3600.0 / grid.placement.cell_height_arcsec,
  )
}

// Returns the epicenter's pixel, or none if it's too far away to be in view.
pub fn View.epicenter(self, grid: Grid, quake: Quake) -> (Int, Int)? {
  (column, row) = position_of(grid, quake)
  (try @across.pixel_at(column, @width), try @down.pixel_at(row, @height))
}

pub fn View.row_span(self, row: Int) -> (Int, Int) { @down.span(row) }
pub fn View.column_span(self, column: Int) -> (Int, Int) { @across.span(column) }

pub fn View.row_bins(self) -> List<Bin> { @down.bins() }
pub fn View.column_bins(self) -> List<Bin> { @across.bins() }
