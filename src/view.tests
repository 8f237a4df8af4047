import ./config { Config, Placement }
import ./plain_f32
import ./samples { demo, grid_header, model_of }

fn quake_at(latitude: F64, longitude: F64) -> Quake {
  Quake { origin_time: 0, latitude, longitude, depth_km: 10.0, magnitude: 7.0 }
}

// Two rows of these are centered on 60°N, where cells twice as wide in degrees are square.
const across_date_line = Placement {
  north: 61.0,
  west: 178.0,
  cell_height_arcsec: 3600.0,
  cell_width_arcsec: 7200.0,
}

const two_cells = grid_header + "0,0,1,a\n1,1,1,b"

test "north is up, square cells are square, and the date line is no edge" {
  model = model_of(two_cells, Config { ..demo, grid: across_date_line })
  view = View.new(model.grid, [], 140, 240)
  expect [view.across.span(0), view.across.span(1)] == [(20, 70), (70, 120)]
  expect [view.down.span(0), view.down.span(1)] == [(70, 120), (120, 170)]
  expect view.epicenter(model.grid, quake_at(60.5, 179.0)) == (45, 95)
  expect view.epicenter(model.grid, quake_at(59.5, -179.0)) == (95, 145)
}

test "the view widens for an epicenter offshore, but not for one across the ocean" {
  model = model_of(two_cells, Config { ..demo, grid: across_date_line })
  (offshore, distant) = (quake_at(60.0, -174.0), quake_at(-33.0, -72.0))
  view = View.new(model.grid, [offshore, distant], 140, 140)
  expect view.across.span(0) == (20, 45)
  expect view.epicenter(model.grid, offshore) == (120, 70)
  expect view.epicenter(model.grid, distant) is none
}

type Column = Int where 0 <= it < 100

test "one soft cell shows, though it shares its pixel with dozens" (soft: Column) {
  var rows = ""
  for row in 0..4 {
    for column in 0..100 {
      rows.add("{row},{column},{if row == 1 and column == soft { 100 } else { 1 }},a\n")
    }
  }

  placement = Placement { ..across_date_line, cell_height_arcsec: 30.0, cell_width_arcsec: 45.0 }
  model = model_of(grid_header + rows, Config { ..demo, grid: placement })
  quake = quake_at(60.9, 178.5)
  pixels = plain_f32.gather(View.new(model.grid, [quake], 45, 45), model, quake)
  forecast = plain_f32.forecast(model, quake)[0]
  expect pixels.map(pixel => pixel.intensity).max() == forecast.intensity
  expect pixels.map(pixel => Int(pixel.travel_time)).min() == forecast.arrival
}

test "any grid and epicenter fit, and a strip fills the pixels of its cells" (
  placement: Placement,
  quake: Quake,
  row: grid.Position,
  column: grid.Position,
) {
  // A grid that leaves the Earth is refused. 500 cells are enough to make a pixel hold many.
  rows = ((placement.north + 90.0) * 3600.0 / placement.cell_height_arcsec).to_int()
    else panic("it's finite")
  columns = (360.0 * 3600.0 / placement.cell_width_arcsec).to_int() else panic("it's finite")
  if rows == 0 { return }
  west = column % 500 % (columns - 2)
  cells = "0,0,1,a\n{row % 500 % rows},{west + 1},1,b\n{row % 500 % rows},{west + 2},1,b"
  model = model_of(grid_header + cells, Config { ..demo, grid: placement })

  view = View.new(model.grid, [quake], 60, 50)
  check_covers(view.row_bins(), model.grid.rows)
  check_covers(view.column_bins(), model.grid.columns)
  var is_land = List.filled(60 * 50, false)
  for strip in model.grid.strips { plain_f32.fill(view, strip, edit is_land, true) }
  expect is_land.has(true)
  expect plain_f32.gather(view, model, quake).map(pixel => pixel != plain_f32.no_cells) == is_land
  for at, is_filled in is_land {
    if is_filled {
      expect margin <= at % 60 <= 60 - margin and margin <= at / 60 <= 50 - margin
    }
  }

  if view.epicenter(model.grid, quake) is some((x, y)) { expect 10 <= x <= 50 and 10 <= y <= 40 }
}

type Advance = i32 where 0 <= it <= 3

test "a pixel's bin has just the cells that are drawn on it" (advances: [Advance; 6]) {
  var edges: List<i32> = [2]
  for advance in advances { edges.push(edges[edges.size - 1] + advance) }
  axis = Axis { origin: 0.0, pixels_per_cell: 1.0, first: 10, edges }
  bins = axis.bins()
  check_covers(bins, Extent { first: 10, last: 15 })
  for pixel in 0..22 {
    around = bins.filter(bin => bin.first_pixel <= pixel < bin.end_pixel)
    expect around.size <= 1
    for cell in 10..16 {
      expect around.any(bin => bin.first_cell <= cell < bin.end_cell)
        == (axis.span(cell).0 <= pixel < axis.span(cell).1)
    }
  }
}
