// The ground: which cells there are, how soft each is, and which region it belongs to.
//
// Most of a rectangle around Japan is sea, so only the listed cells are kept, as strips.
import csv
import unicode
import ./config { Placement }
import ./input { Mistake }

// A row or a column. A million are enough to cover Japan with cells of a few meters.
pub type Position = Int where 0 <= it < 1_000_000

// How many times more the ground moves than the reference ground of the staff's formula.
pub type Softness = F64 where 0.001 <= it <= 1000.0, "must be 0.001 to 1000"

// Cells of one region that are side by side in a row, from west to east.
pub data Strip {
  row: Position,
  column: Position,
  size: Size,
  first_cell: Size,  // This is an index into Grid.softness.
  region: Size,      // This is an index into Grid.regions.
}

// The rows or the columns that have cells, from the first to the last.
pub data Extent { first: Position, last: Position }

pub type Grid {
  pub readonly placement: Placement,
  pub readonly regions: List<Text>,  // In the order that the file first names them.
  pub readonly strips: List<Strip>,  // From north to south, and then from west to east.
  pub readonly softness: List<F32>,
  pub readonly rows: Extent,
  pub readonly columns: Extent,
}

// Returns the latitude that is `row` cells south of the grid's corner. A cell's center is at + 0.5.
pub fn Grid.latitude_at(self, row: F64) -> F64 {
  @placement.north - row * @placement.cell_height_arcsec / 3600.0
}

// This may be over 180, in a grid that crosses the date line.
pub fn Grid.longitude_at(self, column: F64) -> F64 {
  @placement.west + column * @placement.cell_width_arcsec / 3600.0
}

data Row { row: Position, column: Position, softness: Softness, region: Text }
Row is csv.Csv

data Cell { row: i32, column: i32, softness: F32, region: u32 }

pub fn parse(text: Str, placement: Placement) -> Grid {
  var cells = List<Cell>(), region_numbers = Map<Text, Size>()
  input.each_row<Row>(text, (take row, line) => {
    name = unicode.trim(row.region)
    region = region_numbers.get(name) else {
      check_region_name(name, line)
      region_numbers[name] = region_numbers.size
      region_numbers.size - 1
    }

    cells.push(Cell {
      row: i32(row.row),
      column: i32(row.column),
      softness: F32(row.softness),
      region: u32(region),
    })
  })

  cells.sort_by_int(cell => (Int(cell.row) << 20) + cell.column)
  north = cells.first() else fail Mistake { message: "there are no cells" }
  var columns = Extent { first: north.column, last: north.column }
  for cell in cells {
    columns = Extent {
      first: min(columns.first, cell.column),
      last: max(columns.last, cell.column),
    }
  }

  grid = Grid {
    placement,
    regions: region_numbers.keys(),
    strips: join_into_strips(cells),
    softness: cells.map(cell => cell.softness),
    rows: Extent { first: north.row, last: cells[cells.size - 1].row },
    columns,
  }

  check_is_on_earth(grid)
  grid
}

// A name goes on the air and on a terminal, where a control character could forge a line.
fn check_region_name(name: Str, line: Int) {
  if name.is_empty() { fail Mistake.on_line(line, "the cell has no region") }
  for c in name.chars {
    if c.is_unsafe_to_print() or c is '\t' | '\n' | '\r' {
      fail Mistake.on_line(line, "the region's name has a control character")
    }
  }
}

fn check_is_on_earth(grid: Grid) {
  if grid.latitude_at(F64(grid.rows.last) + 0.5) < -90.0 {
    fail Mistake { message: "row {grid.rows.last} is beyond the South Pole" }
  }

  if grid.longitude_at(F64(grid.columns.last) + 0.5) > grid.placement.west + 360.0 {
    fail Mistake { message: "column {grid.columns.last} is more than once around the Earth" }
  }
}

// The cells have to be sorted by row, and then by column.
fn join_into_strips(cells: [Cell]) -> List<Strip> {
  var strips = List<Strip>()
  for at, cell in cells {
    if at > 0 and cells[at - 1].row == cell.row {
      west = cells[at - 1]
      if west.column == cell.column {
        fail Mistake { message: "the cell in row {cell.row}, column {cell.column} is given twice" }
      }

      if west.column + 1 == cell.column and west.region == cell.region {
        strips[strips.size - 1].size += 1
        continue
      }
    }

    strips.push(Strip {
      row: cell.row,
      column: cell.column,
      size: 1,
      first_cell: at,
      region: cell.region,
    })
  }

  strips
}
