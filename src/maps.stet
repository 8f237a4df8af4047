// Draws a bulletin's map: a television frame with the intensity on the left, and the time that's
// left when the bulletin is issued on the right.
//
// Only what differs between maps is drawn, a row at a time, and it goes straight to the encoder.
import parallel
import cpu/simd512
import ./alert { Step }
import ./batch { Lane }
import ./borders
import ./canvas { Canvas, Rect }
import ./grid { Grid }
import ./bulletins { Quake }
import ./outline { Outline }
import ./palette { Band }
import ./png { Encoder, block }
import ./scale { Class }
import ./shade { Half, Shade }
import ./sweep { Swept }
import ./tiling { Tiling }
import ./view { View }

const frame_width = 1920
const frame_height = 1080
const panel_width = 900
const panel_height = 800
const intensity_panel = Rect { x: 40, y: 170, width: panel_width, height: panel_height }
const countdown_panel = Rect { ..intensity_panel, x: 980 }
const title_box = Rect { x: 290, y: 52, width: frame_width - 290, height: 21 }

// The row below the panels is drawn too, since it's stored as its difference from their last.
const drawn_rows = panel_height + 1

// This makes about 70 jobs of a national grid, so that no core waits long for the last.
const zone_cells = 80_000

// What all of a drill's maps share.
pub type Atlas {
  pub readonly tiling: Tiling,
  view: View,
  land: List<Land?>,  // For each of the drawn rows.
  blank: Blank,
}

// `shading` has what a border adds to the color of each of the belt's pixels, and then `past_belt`
// up to a whole block.
data Land { zone: Size, belt: Size, shading: List<u8> }
const past_belt: u8 = 0x80

pub fn Atlas.new(grid: Grid, quakes: [Quake]) -> Atlas {
  claim result.tiling.is_of(grid)

  view = View.new(grid, quakes, panel_width, panel_height)
  (blank, (tiles, land)) = parallel.both_complete(
    () => Blank.new(),
    () => {
      tiles = Tiling.new(grid, view, zone_cells)
      land = find_land(grid, view, tiles)
      (tiles, land)
    },
  )

  Atlas { tiling: tiles, view, land, blank }
}

fn find_land(grid: Grid, view: View, tiles: Tiling) -> List<Land?> {
  var places: List<(Size, Size)?> = List.filled(drawn_rows, none)
  for z, zone in tiles.zones {
    for b, belt in zone.belts { places[belt.top..belt.bottom].fill((z, b)) }
  }

  var land: List<Land?> = List.filled(view.row_span(grid.rows.first).0, none)
  land.append(borders.map_rows(grid, view, (y, is_border) => {
    (z, b) = try places[y]
    belt = tiles.zones[z].belts[b]
    var shading = List.filled(belt.width.round_up(block), past_belt)
    for x, is_dark in is_border[belt.left..][..belt.width] {
      shading[x] = if is_dark { palette.darker(0) } else { 0 }
    }

    Land { zone: z, belt: b, shading }
  }))

  land.grow_to(drawn_rows, none)
  land
}

// The frame with its panels' titles and legends. The rows that no map changes are already encoded.
data Blank {
  above_title: Encoder,
  title_rows: Canvas,  // Those of the map's title, and the next.
  above_panels: Encoder,
  panels_row: List<u8>,
  gap_row: List<u8>,  // Between the panels and their legends.
  legends: Encoder,
}

fn Blank.new() -> Blank {
  // A blank panel's rows are all alike, so it's drawn with only one.
  frame = blank_frame(1)
  (below_title, top) = (title_box.y + title_box.height + 1, intensity_panel.y)
  Blank {
    above_title: encode_rows(frame, 0, title_box.y),
    title_rows: frame.cropped(title_box.y, below_title),
    above_panels: encode_rows(frame, below_title, top),
    panels_row: frame.row(top),
    gap_row: frame.row(top + 1),
    legends: encode_rows(frame, top + 1 + drawn_rows - panel_height, frame.height),
  }
}

fn encode_rows(frame: Canvas, top: Int, bottom: Int) -> Encoder {
  var encoder = Encoder.below(if top == 0 { [u8(0); frame_width][..] } else { frame.row(top - 1) })
  encoder.add_rows(frame.pixels[top * frame_width..bottom * frame_width])
  encoder
}

fn blank_frame(height: Int) -> Canvas {
  var frame = Canvas.new(frame_width, frame_height - panel_height + height, palette.background)
  frame.fill(Rect { x: 40, y: 30, width: 214, height: 66 }, palette.drill_mark)
  frame.write("drill", 60, 42, 6, palette.black)
  draw_panel(
    edit frame,
    Rect { ..intensity_panel, height },
    "expected intensity",
    Class.all.map(class => (class.label, palette.of_class(class))),
  )
  draw_panel(
    edit frame,
    Rect { ..countdown_panel, height },
    "seconds to arrival",
    Band.all.map(band => (band.label, palette.of_band(band))),
  )

  key = "announced"
  key_x = intensity_panel.x + panel_width - canvas.text_width(key, 3)
  frame.write(key, key_x, 135, 3, palette.white)
  frame.fill(Rect { x: key_x - 45, y: 135, width: 33, height: 21 }, palette.outline)
  frame.fill(Rect { x: key_x - 42, y: 138, width: 27, height: 15 }, palette.sea)
  frame
}

fn draw_panel(edit frame: Canvas, panel: Rect, title: Str, legend: [(Str, u8)]) {
  frame.write(title, panel.x, panel.y - 35, 3, palette.white)
  frame.fill(panel, palette.sea)
  width = panel.width / legend.size
  for i, (label, color) in legend {
    swatch = Rect { x: panel.x + i * width, y: panel.y + panel.height + 16, width, height: 26 }
    frame.fill(swatch, color)
    frame.write(
      label,
      swatch.x + (width - canvas.text_width(label, 2)) / 2,
      swatch.y + 38,
      2,
      palette.white,
    )
  }
}

// Returns the PNG file for a step whose estimate was in this lane of the zones' batch. `number`
// counts bulletins from 1.
pub fn Atlas.draw(
  self,
  grid: Grid,
  number: Int,
  step: Step,
  zones: [Swept],
  lane: Lane,
) -> List<u8> {
  quake = step.bulletin.quake() else panic("only an estimate has a lane")
  var title = copy @blank.title_rows, is_listed = List.filled(grid.regions.size, false)
  title.write("bulletin {number} at {step.bulletin}", title_box.x, 0, 3, palette.white)
  for listing in step.listed { is_listed[listing.region] = true }

  var picture = Encoder.new(frame_width)
  picture.append(@blank.above_title)
  picture.add_rows(title.pixels)
  picture.append(@blank.above_panels)
  @draw_panels(
    edit picture,
    zones,
    lane,
    Outline.new(@tiling, is_listed),
    @view.epicenter(grid, quake),
  )
  picture.append(@blank.legends)
  picture.finish(palette.colors)
}

// Some pixels of a row, that go over the land and the sea.
data Stroke { left: Int, right: Int, color: u8 }

simd fn Atlas.draw_panels(
  self,
  edit picture: Encoder,
  zones: [Swept],
  lane: Lane,
  listed: Outline,
  epicenter: (Int, Int)?,
) {
  simd512.enable()
  var row = [u8(0); frame_width], strokes = List<Stroke>(), drawn_above = (0, 0)
  for y, place in @land {
    strokes.clear()
    listed.each_stroke(y, (left, right) => strokes.push(Stroke {
      left,
      right,
      color: palette.outline,
    }))

    if epicenter is some(center) { strokes.append(cross_in_row(center, y)) }

    var shades: [Shade] = [], shading: [u8] = [], coast = (panel_width, 0)
    if place is some(land) {
      zone = @tiling.zones[land.zone]
      belt = zone.belts[land.belt]
      (shades, shading) = (zones[land.zone].shades_of(zone, belt, lane), land.shading[..])
      coast = (belt.left, belt.left + belt.width)
    }

    // A row can differ from the one above only where something is drawn in either of them, or at
    // the panels' edges.
    var drawn = coast
    for stroke in strokes { drawn = covering(drawn, (stroke.left, stroke.right)) }
    if y == 0 or y == panel_height { drawn_above = covering(drawn_above, (0, panel_width)) }
    (left, right) = covering(drawn, drawn_above)
    drawn_above = drawn
    picture.begin_row()
    if left >= right { continue }

    ground = if y < panel_height { @blank.panels_row[..] } else { @blank.gap_row[..] }
    width = (right - left).round_up(block)
    for panel in panels {
      edit pixels = row[panel.x..]
      copy_blocks(ground[panel.x + left..][..width], edit pixels[left..][..width])
      paint_land(panel, shades, shading, edit pixels[coast.0..])
      for stroke in strokes { pixels[stroke.left..stroke.right].fill(stroke.color) }
    }

    for panel in panels {
      picture.change(panel.x + left, row[panel.x + left..][..width])
    }
  }
}

inline fn covering(a: (Int, Int), b: (Int, Int)) -> (Int, Int) { (min(a.0, b.0), max(a.1, b.1)) }

// A panel shows one half of each shade.
data Panel { x: Size, half: Half }

const panels = [
  Panel { x: intensity_panel.x, half: Half.levels() },
  Panel { x: countdown_panel.x, half: Half.bands() },
]

inline fn copy_blocks(from: [u8], edit to: [u8]) {
  require from.size == to.size

  var at: Size = 0
  while at + block <= from.size {
    for k in 0..block { to[at + k] = from[at + k] }
    at += block
  }
}

inline fn paint_land(panel: Panel, shades: [Shade], shading: [u8], edit pixels: [u8]) {
  require shades.size >= shading.size, pixels.size >= shading.size

  var at: Size = 0
  while at + block <= shading.size {
    panel.half.each_color(shades, at, (k, color) => {
      shaded = color +% shading[at + k]
      pixels[at + k] = if shading[at + k] == past_belt { pixels[at + k] } else { shaded }
    })

    at += block
  }
}

// The pixels that are `near` to `far` from the epicenter, both across and down, and up to `spread`
// to either side of a diagonal.
data Layer { near: Size, far: Size, spread: Size, color: u8 }

// An arm of the cross is white on black, which shows on any color, and thin, to hide few cells.
const arm = [
  Layer { near: 11, far: 20, spread: 4, color: palette.black },
  Layer { near: 12, far: 19, spread: 2, color: palette.white },
]

// Returns the strokes of the epicenter's cross in one row of a panel.
fn cross_in_row(epicenter: (Int, Int), y: Size) -> List<Stroke> {
  // It never leaves the panel,
  claim every stroke in result {
    0 <= stroke.left < stroke.right <= panel_width and y < panel_height
  }

  // and never hides a pixel within 10 of the epicenter, where the shaking tends to be strongest.
  claim every stroke in result {
    every x in stroke.left..stroke.right {
      not (-10 <= x - epicenter.0 <= 10 and -10 <= y - epicenter.1 <= 10)
    }
  }

  if y >= panel_height { return [] }
  (center, down) = (epicenter.0, (y - epicenter.1).abs())
  var strokes = List<Stroke>()
  for layer in arm {
    if not (layer.near <= down <= layer.far) { continue }
    (from, to) = (max(down - layer.spread, layer.near), min(down + layer.spread, layer.far))
    for (first, last) in [(center - to, center - from), (center + from, center + to)] {
      (left, right) = (max(first, 0), min(last + 1, panel_width))
      if left < right { strokes.push(Stroke { left, right, color: layer.color }) }
    }
  }

  strokes
}
