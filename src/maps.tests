import ./bulletins { Bulletin }
import ./config
import ./grid
import ./reference

const demo_config: Str = embed "../demo/config.json"

// The two cells are a degree apart, from north to south.
const two_cells = "row,column,softness,region\n0,0,1,near\n24,0,1,far"

fn draw_two_cells(number: Int, time: bulletins.IssueTime, quake: Quake) -> Canvas {
  drill = config.parse(demo_config)
  model = Model.new(drill, grid.parse(two_cells, drill.grid))
  steps = alert.rehearse(
    [Bulletin { time, news: :estimate(quake) }],
    [reference.forecast(model, quake)],
    450,
  )
  atlas = Atlas.new(model, [quake])
  terms = batch.Batch.new(model, atlas.tiling.columns, [steps[0].bulletin])
  zones = atlas.tiling.zones.map(zone => sweep.zone(model, atlas.tiling.columns, zone, terms))
  atlas.draw(model, number, steps[0], quake, zones, 0)
}

// Returns the colors that a line down the middle of a panel passes through, a little off center.
fn colors_down(frame: Canvas, panel: Rect) -> List<u8> {
  var colors =
    List.filled_by(panel.height, y => frame.pixels[(panel.y + y) * frame.width + panel.x + 462])
  colors.dedup()
  colors
}

fn has_drill_mark(frame: Canvas) -> Bool {
  var mark = Canvas.new(214, 66, palette.drill_mark)
  mark.write("DRILL", 20, 12, 6, palette.black)
  every y in 0..66 {
    frame.pixels[(30 + y) * frame.width + 40..][..214] == mark.pixels[y * 214..][..214]
  }
}

test "each cell has its class and its countdown, and only the announced one is outlined" {
  // As in shaking.tests, the near cell gets 4.74 after 10 s. The far one gets 3.68 after 33.2 s.
  quake = Quake {
    origin_time: -500,
    latitude: 35.5 - 75.0 / 3600.0,
    longitude: 136.025,
    depth_km: 35.0,
    magnitude: 7.0,
  }

  frame = draw_two_cells(1, 4501, quake)
  (sea, outline) = (palette.sea, palette.outline)
  expect colors_down(frame, intensity_panel)
    == [sea, outline, palette.of_class(:five_lower), outline, sea, palette.of_class(:four), sea]
  expect colors_down(frame, countdown_panel)
    == [sea, outline, palette.of_band(:under_5), outline, sea, palette.of_band(:under_30), sea]
  for panel in [intensity_panel, countdown_panel] {
    expect frame.pixels[(panel.y + 35) * frame.width + panel.x + 450] == palette.white
  }

  expect has_drill_mark(frame)
}

test "the longest heading fits, with an epicenter that's out of view" {
  quake = Quake {
    origin_time: 0,
    latitude: -89.99,
    longitude: -179.99,
    depth_km: 1000.0,
    magnitude: 9.99,
  }

  frame = draw_two_cells(1_000_000_000, 999_999_999, quake)
  expect has_drill_mark(frame)
  expect not colors_down(frame, intensity_panel).has(palette.white)
}

test "a border is where two regions meet, and not at the coast" {
  drill = config.parse(demo_config)
  model = Model.new(drill, grid.parse("row,column,softness,region\n0,0,1,a\n1,0,1,b", drill.grid))
  is_border = Atlas.new(model, []).is_border
  expect List.filled_by(panel_height, y => y).filter(y => is_border[y * panel_width + 450])
    == [399, 400]
}
