// The ground: which cells there are, how soft each is, and which region it belongs to.
//
// Most of a rectangle around Japan is sea, so only the listed cells are kept, as strips.
import csv
import unicode
import ./config { Placement }
import ./input { Mistake }
import ./softness { Softness, Softnesses }

// A row or a column. A million are enough to cover Japan with cells of a few meters.
pub type Position = Int where 0 <= it < 1_000_000

// Cells of one region that are side by side in a row, from west to east.
pub data Strip {
  row: i32,
  column: i32 where 0 <= it < 1_000_000,
  size: i32,
  region: u32,       // This is an index into Grid.regions.
  first_cell: Size,  // This is an index into Grid.softness.
}

// Returns the column after its last.
pub fn Strip.end(self) -> Int { Int(@column) + @size }

// Every column fits in this many bits.
const column_bits = 20

// Orders strips by their group, and then from west to east. One number sorts faster than a pair.
pub inline fn Strip.key_within(self, group: Int) -> Int { (group << column_bits) + @column }

// Claims speak of single cells, though none is stored. `index` is into Grid.softness.
pub spec data Cell { row: i32, column: Int, index: Int }

pub spec fn Strip.has(self, cell: Cell) -> Bool {
  cell.row == @row
    and @column <= cell.column < @column + @size
    and cell.index == @first_cell + cell.column - @column
}

pub spec fn is_in_region(strips: [Strip], region: Int, cell: Cell) -> Bool {
  any strip in strips { strip.region == region and strip.has(cell) }
}

pub spec fn is_north_to_south(strips: [Strip]) -> Bool {
  every j in 0..strips.size {
    every i in 0..j { strips[i].row <= strips[j].row }
  }
}

// The rows or the columns that have cells, from the first to the last.
pub data Extent { first: Position, last: Position }

pub type Grid {
  pub readonly placement: Placement,
  pub readonly regions: List<Text>,  // In the order that the file first names them.
  pub readonly strips: List<Strip>,  // From north to south, and then from west to east.
  pub readonly softness: Softnesses,
  pub readonly rows: Extent,
  pub readonly columns: Extent,
}
  claim every name in @regions { is_legible(name) }
  claim is_north_to_south(@strips)
  claim every strip in @strips {
    @rows.first <= strip.row <= @rows.last and strip.is_within(@columns)
  }

pub spec fn Strip.is_within(self, columns: Extent) -> Bool {
  columns.first <= @column and @column + @size <= columns.last + 1
}

pub spec fn Grid.has_cell(self, cell: Cell) -> Bool {
  any strip in @strips { strip.has(cell) }
}

pub spec fn Grid.has(self, region: Int, cell: Cell) -> Bool { is_in_region(@strips, region, cell) }

// Returns the latitude that is `row` cells south of the grid's corner. A cell's center is at + 0.5.
pub fn Grid.latitude_at(self, row: F64) -> F64 {
  @placement.north - row * @placement.cell_height_arcsec / 3600.0
}

// This may be over 180, in a grid that crosses the date line.
pub fn Grid.longitude_at(self, column: F64) -> F64 {
  @placement.west + column * @placement.cell_width_arcsec / 3600.0
}

pub fn Grid.strips_in(self, first_row: Int, end_row: Int) -> [Strip] {
  claim is_north_to_south(result)
  claim every strip in result { @strips.has(strip) and first_row <= strip.row < end_row }
  claim every strip in @strips {
    if first_row <= strip.row < end_row { result.has(strip) }
  }

  from = @strips.partition_point(strip => strip.row < first_row)
  @strips[from..@strips.partition_point(strip => strip.row < end_row)]
}

data Row { row: Position, column: Position, softness: Softness, region: Text }
Row is csv.Csv

pub fn parse(text: Str, placement: Placement) -> Grid {
  var cells = Cells.new()
  input.each_row<Row>(text, (take row, line) => {
    region = cells.region_named(row.region) catch e { fail Mistake.on_line(line, e.message) }
    cells.add(row.row, row.column, region, F32(row.softness))
  })

  Grid.new(cells, placement)
}

// The cells of a file, or of a part of one, in the order that it gives them.
pub type Cells { regions: Map<Text, u32>, strips: List<Strip>, softness: Softnesses }
  claim every name, _ in @regions { is_legible(name) }

pub fn Cells.new() -> Cells {
  Cells { regions: Map(), strips: [], softness: Softnesses.new() }
}

// Room that's never used takes no memory, but a list that grows is held twice while it's moved.
pub fn Cells.with_room(cells: Size) -> Cells {
  var strips = List<Strip>()
  strips.reserve_exact(cells / usual_strip)
  Cells { regions: Map(), strips, softness: Softnesses.new(cells) }
}

const usual_strip = 128

pub fn Cells.region_named(edit self, spelling: Str) -> u32 {
  name = unicode.trim(spelling)
  @regions.get(name) else {
    check_region_name(name)
    @number_of(name)
  }
}

fn Cells.number_of(edit self, name: Str) -> u32 {
  proved require is_legible(name)

  @regions.get_or_insert(name, u32(@regions.size))
}

pub fn Cells.add(edit self, row: Position, column: Position, region: u32, softness: F32) {
  @add_strip(row, column, 1, region, @softness.count())
  @softness.push(softness)
}

// Adds cells to the east of the last one, and in its region.
pub fn Cells.continue_east(edit self, hundredths: [u16]) {
  @strips[@strips.size - 1].size += i32(hundredths.size)
  @softness.extend(hundredths)
}

// Adds the next part of the file.
pub fn Cells.append(edit self, part: Cells) {
  regions = part.regions.map((name, _) => @number_of(name))
  cells_before = @softness.count()
  for strip in part.strips {
    @add_strip(
      strip.row,
      strip.column,
      strip.size,
      regions[strip.region],
      cells_before + strip.first_cell,
    )
  }

  @softness.append(part.softness)
}

fn Cells.add_strip(edit self, row: Int, column: Int, size: Int, region: u32, first_cell: Size) {
  if edit @strips.last() is some(west)
      and west.row == row
      and west.end() == column
      and west.region == region {
    west.size += i32(size)
  } else {
    @strips.push(Strip { row: i32(row), column: i32(column), size: i32(size), region, first_cell })
  }
}

// Returns the cells from north to south, and then from west to east.
fn Cells.sorted(take self) -> Cells {
  claim is_north_to_south(result.strips)

  if @strips.is_sorted_by(place_of) { return self }
  @strips.sort_by_int(place_of)
  spec in_order = @strips
  var sorted = Cells { ..Cells.new(), regions: @regions }
  for at, strip in @strips {
    invariant is_north_to_south(sorted.strips)
    invariant every done in sorted.strips {
      every later in in_order[at..] { done.row <= later.row }
    }

    for k in 0..Int(strip.size) {
      invariant is_north_to_south(sorted.strips)
        and every done in sorted.strips { done.row <= strip.row }

      sorted.add(strip.row, strip.column + k, strip.region, @softness.at(strip.first_cell + k))
    }
  }

  sorted
}

fn place_of(strip: Strip) -> Int { strip.key_within(strip.row) }

pub fn Grid.new(take cells: Cells, placement: Placement) -> Grid {
  Cells { regions, strips, softness } = take cells.sorted()
  north = strips.first() else fail Mistake { message: "there are no cells" }
  rows = Extent { first: north.row, last: strips[strips.size - 1].row }
  var columns = Extent { first: north.column, last: north.column }
  for at, strip in strips {
    if at > 0 and strips[at - 1].row == strip.row and strips[at - 1].end() > strip.column {
      fail Mistake { message: "the cell in row {strip.row}, column {strip.column} is given twice" }
    }

    columns = Extent {
      first: min(columns.first, strip.column),
      last: max(columns.last, strip.end() - 1),
    }
  }

  grid = Grid { placement, regions: regions.keys(), strips, softness, rows, columns }
  check_is_on_earth(grid)
  grid
}

// It has something to show, and nothing hidden that would split its region in two.
spec fn is_legible(name: Str) -> Bool {
  not name.chars.all(is_blank) and not name.chars.any(is_invisible)
}

// A variation selector shows nothing by itself, but real place names have them after a kanji.
fn is_blank(c: Char) -> Bool {
  c.is_space() or c is '\u{fe00}'..='\u{fe0f}' | '\u{e0100}'..='\u{e01ef}'
}

fn is_invisible(c: Char) -> Bool {
  c is '\u{ad}' | '\u{200b}'..='\u{200d}' | '\u{2060}'..='\u{2064}' | '\u{3164}' | '\u{feff}'
}

// A name goes on the air and on a terminal, where a control character could forge a line.
fn check_region_name(name: Str) {
  if name.chars.all(is_blank) { fail Mistake { message: "the cell has no region" } }
  if name.char_list().first_where(is_invisible) is some(c) {
    code = Int(c).hex(4).upper_ascii()
    fail Mistake { message: "the region's name has the invisible character U+{code}" }
  }

  if name.chars.any(c => c.is_unsafe_to_print()) {
    fail Mistake { message: "the region's name has a control character" }
  }
}

fn check_is_on_earth(grid: Grid) {
  if grid.latitude_at(F64(grid.rows.last) + 0.5) < -90.0 {
    fail Mistake { message: "row {grid.rows.last} is beyond the South Pole" }
  }

  if grid.longitude_at(F64(grid.columns.last) + 0.5) > grid.placement.west + 360.0 {
    fail Mistake { message: "column {grid.columns.last} is more than once around the Earth" }
  }
}
