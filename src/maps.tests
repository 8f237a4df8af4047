import server/scenarios { CommandResult, read_file_bytes, run_command }
import ./bulletins { Bulletin }
import ./config
import ./desk
import ./main { command, files_in, with_drill }
import ./plain_drill
import ./plain_maps
import ./plain_png
import ./running_order { Segment }
import ./samples { bulletins_header, demo_config, demo_config_at, demo_grid, grid_header, model_of }
import ./shaking { Model }

// The two cells are a degree apart, from north to south.
const two_cells = grid_header + "0,0,1,near\n24,0,1,far"

// Returns a map's pixels as the plain version draws them, having checked that the file has those.
fn draw(
  model: Model,
  in_view: [Quake],
  number: Int,
  time: bulletins.IssueTime,
  quake: Quake,
) -> Canvas {
  script = [Bulletin { time, news: :estimate(quake) }]
  steps = plain_drill.steps(model, script)
  frame = plain_maps.Atlas.new(model, in_view).draw(model, number, steps[0], quake)

  atlas = Atlas.new(model.grid, in_view)
  terms = batch.Batch.new(model, atlas.tiling.columns, script)
  zones = atlas.tiling.zones.map(zone => sweep.zone(model, atlas.tiling.columns, zone, terms))
  expect atlas.draw(model.grid, number, steps[0], zones, 0)
    == plain_png.encode(frame.width, frame.pixels, palette.colors)
  frame
}

fn draw_two_cells(number: Int, time: bulletins.IssueTime, quake: Quake) -> Canvas {
  draw(model_of(two_cells), [quake], number, time, quake)
}

// Returns the colors that a line down the middle of a panel passes through.
fn colors_down(frame: Canvas, panel: Rect) -> List<u8> {
  var colors =
    List.filled_by(panel.height, y => frame.pixels[(panel.y + y) * frame.width + panel.x + 450])
  colors.dedup()
  colors
}

fn has_drill_mark(frame: Canvas) -> Bool {
  var mark = Canvas.new(214, 66, palette.drill_mark)
  mark.write("DRILL", 20, 12, 6, palette.black)
  every y in 0..66 {
    frame.pixels[(30 + y) * frame.width + 40..][..214] == mark.pixels[y * 214..][..214]
  }
}

test "each cell has its class and its countdown, and only the announced one is outlined" {
  // As in shaking.tests, the near cell gets 4.74 after 10 s. The far one gets 3.68 after 33.2 s.
  quake = Quake {
    origin_time: -500,
    latitude: 35.5 - 75.0 / 3600.0,
    longitude: 136.025,
    depth_km: 35.0,
    magnitude: 7.0,
  }

  frame = draw_two_cells(1, 4501, quake)
  (sea, outline) = (palette.sea, palette.outline)
  expect colors_down(frame, intensity_panel)
    == [sea, outline, palette.of_class(:five_lower), outline, sea, palette.of_class(:four), sea]
  expect colors_down(frame, countdown_panel)
    == [sea, outline, palette.of_band(:under_5), outline, sea, palette.of_band(:under_30), sea]
  for panel in [intensity_panel, countdown_panel] {
    expect frame.row(panel.y + 35 + 15)[panel.x + 450 + 15] == palette.white
  }

  expect has_drill_mark(frame)
}

test "the longest title fits, with an epicenter that's out of view" {
  quake = Quake {
    origin_time: 0,
    latitude: -89.99,
    longitude: -179.99,
    depth_km: 1000.0,
    magnitude: 9.99,
  }

  frame = draw_two_cells(1_000_000_000, 999_999_999, quake)
  expect has_drill_mark(frame)
  expect not frame.cropped(170, 970).pixels.has(palette.white)
}

test "a border is where two regions meet, and not at the coast" {
  ground = model_of(grid_header + "0,0,1,a\n1,0,1,b").grid
  panel = View.new(ground, [], panel_width, panel_height)
  rows = borders.map_rows(ground, panel, (y, is_border) => (y, is_border[450]))
  expect rows.filter(row => row.1).map(row => row.0) == [399, 400]
}

test "the demo's island is drawn as the plain version draws it" {
  quake = Quake {
    origin_time: 0,
    latitude: 34.05,
    longitude: 137.7,
    depth_km: 20.0,
    magnitude: 7.4,
  }

  expect draw(model_of(demo_grid), [quake], 3, 9000, quake).pixels
    .has(palette.darker(palette.of_class(:four)))
}

// Puts the epicenter at this pixel of the panels, and checks each pixel that its cross changes.
fn expect_open_cross(x: Int, y: Int) {
  // The one cell is 760 pixels high, and 742.6 wide.
  model = model_of(grid_header + "0,0,1,a")
  quake = Quake {
    origin_time: 0,
    latitude: 35.5 - F64(y - 20) / 760.0 / 24.0,
    longitude: 136.025 + F64(x - 450) / 742.6 / 20.0,
    depth_km: 10.0,
    magnitude: 7.0,
  }

  frame = draw(model, [], 1, 0, quake)
  steps = plain_drill.steps(model, [Bulletin { time: 0, news: :estimate(quake) }])
  var rest = plain_maps.Atlas.new(model, []).draw_without_cross(model, 1, steps[0], quake)
  for panel in [intensity_panel, countdown_panel] {
    for row in max(y - 20, 0)..min(y + 21, 800) {
      for column in max(x - 20, 0)..min(x + 21, 900) {
        (across, down) = ((column - x).abs(), (row - y).abs())
        if max(across, down) <= 10 or (across - down).abs() > 4 { continue }
        color = frame.row(panel.y + row)[panel.x + column]
        if across == down {
          expect color == if across is 11 | 20 { palette.black } else { palette.white }
        }

        canvas.set_pixel(edit rest, panel.x + column, panel.y + row, color)
      }
    }
  }

  expect frame.pixels == rest.pixels
}

test "a cross at a panel's edge or corner is cut off there, and keeps the rest of its arms" {
  set_time_limit(120s)
  expect_open_cross(each(10, 15, 880, 890), each(10, 19, 780, 790))
}

// An epicenter has a cross unless it's in the outer half of the view's margin.
type MarkedX = Int where 10 <= it <= 890
type MarkedY = Int where 10 <= it <= 790

test "a cross hides nothing but what's under its arms" (x: MarkedX, y: MarkedY) {
  set_time_limit(120s)
  expect_open_cross(x, y)
}

// Through the whole command

test "each estimate gets a map, which has its bulletin's number" with scenarios {
  script = bulletins_header + "1,estimate,0,35,135,0,5\n2,end,,,,,\n3,estimate,0,35,135,0,4"
  with_drill(bulletins: script, () => {
    expect run_command(command).exit_code == 0
    expect files_in("out").keys() == ["captions.vtt", "map-001.png", "map-003.png"]
  })
}

test "a drill with no estimate has no maps" with scenarios {
  with_drill(bulletins: bulletins_header + "1,end,,,,,", () => {
    expect run_command(command).stdout
      .ends_with("Bulletin 1 at 1 s: ended\n  nothing to announce\n")
    expect files_in("out").keys() == ["captions.vtt"]
  })
}

// These make three batches, which begin at bulletins 1, 35 and 68. An alert runs on into the
// second, and one is ended just before the third. Each estimate has its own size, place and
// countdowns.
fn long_script() -> Text {
  var script = "{bulletins_header}"
  for n in 1..=70 {
    place = "{F64(3420 + n * 37 % 90) / 100.0},{F64(13_660 + n * 53 % 130) / 100.0},{10 + n % 20}"
    magnitude = if n is 12 | 35 | 70 { 40 } else { 55 + n * 5 % 12 }
    script.add(match n {
      10 | 67 => "{n},end,,,,,\n"
      30 => "{n},cancel,,,,,\n"
      else => "{n},estimate,{n - n % 13},{place},{F64(magnitude) / 10.0}\n"
    })
  }

  script
}

test "a long drill's saved maps and lists are the plain version's" with scenarios {
  set_time_limit(120s)
  model = model_of(demo_grid)
  script = bulletins.parse(long_script())
  steps = plain_drill.steps(model, script)

  // These maps outline regions that are all below the threshold by now,
  for number in [12, 35, 70] {
    listed = steps[number - 1].listed
    expect 0 < listed.size < model.grid.regions.size
    expect listed.all(listing => listing.forecast.intensity < 450)
  }

  // and these have lost some outlines to an end or a cancellation.
  for number in [11, 31, 68] {
    expect steps[number - 1].listed.size < steps[number - 3].listed.size
  }

  atlas = plain_maps.Atlas.new(model, script.filter_map(Bulletin.quake))
  with_drill(demo_config, demo_grid, long_script(), () => {
    outcome = run_command(command)
    no_turns = List.filled(steps.size, Segment {})
    expect outcome.exit_code == 0
      and outcome.stdout == desk.report(steps, no_turns, model.grid.regions)

    for i, step in steps {
      saved = read_file_bytes("out/map-{(i + 1).zero_pad(3)}.png")
      expect saved == step.bulletin.quake().map(quake => {
        frame = atlas.draw(model, i + 1, step, quake)
        plain_png.encode(frame.width, frame.pixels, palette.colors)
      })
    }
  })
}

test "a region of one pixel at the epicenter shows, with its outline" with scenarios {
  national_config = demo_config_at(45.0, 129.0, 7.5, 11.25)
  cells = grid_header + "0,4800,1,北\n6599,0,1,南\n4300,3767,2.4,内陸\n"
  script = bulletins_header + "1,estimate,0,36.04,140.77,5,4.9\n9,end,,,,,\n"
  expected = """
    訓練 DRILL: regions to announce

    Bulletin 1 at 1 s: M4.9 at 36.04N 140.77E, 5 km deep
      NEW  5- (4.72)      0 s  内陸

    Bulletin 2 at 9 s: ended
      nothing to announce

    """

  model = model_of(cells, config.parse(national_config))
  steps = plain_drill.steps(model, bulletins.parse(script))
  quake = steps[0].bulletin.quake() else panic("the first bulletin is an estimate")
  frame = plain_maps.Atlas.new(model, [quake]).draw(model, 1, steps[0], quake)
  with_drill(national_config, cells, script, () => {
    expect run_command(command) == CommandResult { stdout: expected }
    expect read_file_bytes("out/map-001.png")
      == plain_png.encode(frame.width, frame.pixels, palette.colors)
  })

  // Each panel has an outline of 7 by 7 around the pixel.
  panels = frame.cropped(170, 970).pixels
  expect panels.count(color => color == palette.of_class(:five_lower)) == 1
  expect panels.count(color => color == palette.of_band(:under_5)) == 1
  expect panels.count(color => color == palette.outline) == 2 * (7 * 7 - 1)
}
