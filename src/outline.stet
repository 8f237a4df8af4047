// The outline that goes around the listed regions and never over them, however small they are.
import masks
import ./tiling { Tiling }

// The view's margin is wider than this, so an outline never leaves its panel.
const thickness = 3

// A bit for each pixel of a panel's row.
const words = 16
type Bits = [u64; words]

// `inside` has the listed regions' pixels, in the rows from `top` to the last that has any.
pub type Outline { top: Int, inside: List<Bits> }

pub fn Outline.new(tiles: Tiling, is_listed: [Bool]) -> Outline {
  var top = 0, inside = List<Bits>()
  for zone in tiles.zones {
    if not zone.regions.any(region => is_listed[region]) { continue }
    for belt in zone.belts {
      var row: Bits = [0; words]
      for block in belt.blocks {
        if not is_listed[zone.regions[block.region]] { continue }
        set(
          edit row,
          tiles.columns[block.first_bin].first_pixel,
          tiles.columns[block.end_bin - 1].end_pixel,
        )
      }

      if row == [0; words] { continue }
      if inside.is_empty() { top = belt.top }
      inside.grow_to(belt.top - top, [0; words])
      inside.grow_to(belt.bottom - top, row)
    }
  }

  Outline { top, inside }
}

fn set(edit row: Bits, left: Size, right: Size) {
  for word in left / 64..right.ceil_div(64) {
    (from, to) = (max(left - 64 * word, 0), min(right - 64 * word, 64))
    row[word] |= (u64.max_value() >> (64 - (to - from))) << from
  }
}

// Calls `stroke` with the first pixel of each piece of the outline in a row, and the one after its
// last.
pub inline fn Outline.each_stroke(self, y: Int, stroke: fn(Int, Int)) {
  (from, to) = (max(y - thickness - @top, 0), min(y + thickness + 1 - @top, @inside.size))
  if from >= to { return }

  // This has an empty word at each end.
  var near = [u64(0); words + 2], line: Bits = [0; words]
  for row in @inside[from..to] {
    for k in 0..words { line[k] |= row[k] }
  }

  for k in 0..words { near[k + 1] = line[k] }
  for distance in 1..=thickness {
    for k in 0..words {
      line[k] |= (near[k + 1] <<% distance) | (near[k] >> (64 - distance))
      line[k] |= (near[k + 1] >> distance) | (near[k + 2] <<% (64 - distance))
    }
  }

  if @inside.get(y - @top) is some(row) {
    for k in 0..words { line[k] &= ~row[k] }
  }

  var occupied = u64(masks.bitmask_x16(k => line[k] != 0))
  while occupied != 0 {
    word = masks.first_set_bit(occupied)
    occupied = masks.clear_first_set_bit(occupied)
    var bits = line[word]
    while bits != 0 {
      // Adding the lowest bit carries through the piece that it begins.
      carried = bits +% (bits & ~(bits - 1))
      stroke(64 * word + masks.first_set_bit(bits), 64 * word + masks.first_set_bit(carried))
      bits &= carried
    }
  }
}
