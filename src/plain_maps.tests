// The plain version of the maps, which draws each on a whole canvas. The program's have to have
// exactly these pixels.
import ./alert { Step }
import ./bulletins { Quake }
import ./canvas { Canvas, Rect, set_pixel }
import ./countdown
import ./palette { Band }
import ./plain_f32
import ./scale { Class }
import ./shaking { Model }
import ./view { View }

const frame_width = 1920
const frame_height = 1080
const panel_width = 900
const panel_height = 800
const intensity_panel = Rect { x: 40, y: 170, width: panel_width, height: panel_height }
const countdown_panel = Rect { ..intensity_panel, x: 980 }
const outline_width = 3

// What all of a drill's maps share.
pub type Atlas {
  view: View,
  pub readonly is_border: List<Bool>,  // For each pixel of a panel, whether two regions meet there.
  blank: Canvas,                       // The frame with its titles and legends.
}

pub fn Atlas.new(model: Model, quakes: [Quake]) -> Atlas {
  view = View.new(model.grid, quakes, panel_width, panel_height)
  Atlas { view, is_border: find_borders(model, view), blank: blank_frame() }
}

fn find_borders(model: Model, view: View) -> List<Bool> {
  var regions: List<Int?> = List.filled(panel_width * panel_height, none)
  for strip in model.grid.strips { plain_f32.fill(view, strip, edit regions, strip.region) }
  List.filled_by(regions.size, at => {
    // The view's margin has no cells, so one that's found has neighbors.
    regions[at] is some(region)
      and [at - 1, at + 1, at - panel_width, at + panel_width].any(
        near => regions[near] is some(other) and other != region
      )
  })
}

fn blank_frame() -> Canvas {
  var frame = Canvas.new(frame_width, frame_height, palette.background)
  frame.fill(Rect { x: 40, y: 30, width: 214, height: 66 }, palette.drill_mark)
  frame.write("drill", 60, 42, 6, palette.black)
  draw_panel(
    edit frame,
    intensity_panel,
    "expected intensity",
    Class.all.map(class => (class.label, palette.of_class(class))),
  )
  draw_panel(
    edit frame,
    countdown_panel,
    "seconds to arrival",
    Band.all.map(band => (band.label, palette.of_band(band))),
  )

  key = "announced"
  key_x = intensity_panel.x + panel_width - canvas.text_width(key, 3)
  frame.write(key, key_x, 135, 3, palette.white)
  frame.fill(Rect { x: key_x - 45, y: 135, width: 33, height: 21 }, palette.outline)
  frame.fill(Rect { x: key_x - 42, y: 138, width: 27, height: 15 }, palette.sea)
  frame
}

fn draw_panel(edit frame: Canvas, panel: Rect, title: Str, legend: [(Str, u8)]) {
  frame.write(title, panel.x, panel.y - 35, 3, palette.white)
  frame.fill(panel, palette.sea)
  width = panel.width / legend.size
  for i, (label, color) in legend {
    swatch = Rect { x: panel.x + i * width, y: panel.y + panel.height + 16, width, height: 26 }
    frame.fill(swatch, color)
    frame.write(
      label,
      swatch.x + (width - canvas.text_width(label, 2)) / 2,
      swatch.y + 38,
      2,
      palette.white,
    )
  }
}

// `number` counts bulletins from 1, and `quake` is the estimate in the step's bulletin.
pub fn Atlas.draw(self, model: Model, number: Int, step: Step, quake: Quake) -> Canvas {
  var frame = @draw_without_cross(model, number, step, quake)
  if @view.epicenter(model.grid, quake) is some((x, y)) {
    for panel in [intensity_panel, countdown_panel] { draw_cross(edit frame, panel, x, y) }
  }

  frame
}

pub fn Atlas.draw_without_cross(
  self,
  model: Model,
  number: Int,
  step: Step,
  quake: Quake,
) -> Canvas {
  var frame = @blank
  frame.write("bulletin {number} at {step.bulletin}", 290, 52, 3, palette.white)
  @draw_cells(edit frame, model, step.bulletin.time, quake)
  @draw_outline(edit frame, model, step)
  frame
}

fn Atlas.draw_cells(self, edit frame: Canvas, model: Model, now: Int, quake: Quake) {
  for at, worst in plain_f32.gather(@view, model, quake) {
    if worst == plain_f32.no_cells { continue }
    (x, y) = (at % panel_width, at / panel_width)
    class = palette.of_class(scale.class_of(worst.intensity))
    band =
      palette.of_band(palette.band_of(countdown.at(now, quake.origin_time + worst.travel_time)))
    for (panel, color) in [(intensity_panel, class), (countdown_panel, band)] {
      set_pixel(
        edit frame,
        panel.x + x,
        panel.y + y,
        if @is_border[at] { palette.darker(color) } else { color },
      )
    }
  }
}

// The outline goes around the listed regions and never over them, however small they are.
fn Atlas.draw_outline(self, edit frame: Canvas, model: Model, step: Step) {
  listed = Set.of(step.listed.map(listing => listing.region))
  var is_inside = List.filled(panel_width * panel_height, false)
  for strip in model.grid.strips {
    if listed.has(strip.region) { plain_f32.fill(@view, strip, edit is_inside, true) }
  }

  for at, is_near in widen(widen(is_inside, 1), panel_width) {
    if not is_near or is_inside[at] { continue }
    for panel in [intensity_panel, countdown_panel] {
      set_pixel(edit frame, panel.x + at % panel_width, panel.y + at / panel_width, palette.outline)
    }
  }
}

// Spreads each pixel by the outline's width in both directions, where the next is `stride` away.
// The view's margin keeps it from wrapping into another row.
simd fn widen(pixels: [Bool], stride: Size) -> List<Bool> {
  var wide = copy pixels
  for distance in 1..=outline_width {
    shift = distance * stride
    for at in 0..pixels.size - shift { wide[at] = wide[at] | pixels[at + shift] }
    for at in 0..pixels.size - shift { wide[at + shift] = wide[at + shift] | pixels[at] }
  }

  wide
}

// Drags a black square along each arm, and then a smaller white one.
fn draw_cross(edit frame: Canvas, panel: Rect, x: Int, y: Int) {
  for (reach, color) in [(2, palette.black), (1, palette.white)] {
    for k in 13..=18 {
      for (dx, dy) in [(k, k), (k, -k), (-k, k), (-k, -k)] {
        draw_square(edit frame, panel, x + dx, y + dy, reach, color)
      }
    }
  }
}

fn draw_square(edit frame: Canvas, panel: Rect, x: Int, y: Int, reach: Int, color: u8) {
  for row in y - reach..=y + reach {
    for column in x - reach..=x + reach {
      if 0 <= column < panel.width and 0 <= row < panel.height {
        set_pixel(edit frame, panel.x + column, panel.y + row, color)
      }
    }
  }
}
