// What a pixel of a map shows, packed into a byte. No other module knows the layout.
import ./batch { BandStarts, Lanes, by_lane, greater, lanes, lesser }
import ./palette { Band }
import ./png { block }
import ./scale

// Each half of the byte has a code: the low half for the level of intensity, and the high half for
// the band of countdowns. A pixel with no cells has 0 in both.
pub type Shade = u8

const half_bits = 4
const codes = 1 << half_bits
const low_half: u8 = codes - 1

// This is the code of level 0, and of the first band.
const first_code = 1

// A level is half a degree of intensity, since each class begins at a multiple of that. The last
// class begins at the top level.
const level_hundredths = 50
const top_level = 13

expect first_code + top_level < codes and first_code + Band.all.size <= codes

// Multiplying by this is quicker than dividing. It isn't exact, but a test shows that each whole
// hundredth still gets its own level.
const levels_per_hundredth = F32(1) / F32(level_hundredths)

pub inline fn level_of(hundredths: F32) -> F32 {
  lesser(greater((hundredths * levels_per_hundredth).floor(), 0.0), F32(top_level))
}

// This is `level_of(hundredths) > level`, in fewer instructions.
pub inline fn is_above_level(hundredths: F32, level: F32) -> Bool {
  lesser(hundredths * levels_per_hundredth, F32(top_level)) >= level + 1.0
}

// The highest level and the least X² of a pixel's cells so far, in each lane.
pub type Pixel { level: Lanes, square: Lanes }

pub const empty_pixel = Pixel { level: [F32.min_value(); lanes], square: [F32.max_value(); lanes] }

pub inline fn Pixel.take_in(edit self, level: Lanes, square: Lanes) {
  for k in 0..lanes { @level[k] = greater(level[k], @level[k]) }
  for k in 0..lanes { @square[k] = lesser(square[k], @square[k]) }
}

// Returns each lane's shade. It's added up in floats, as the level is already one, and an empty
// pixel's level is so low that its sum is clamped to 0.
pub inline fn Pixel.shades(self, band_starts: BandStarts) -> [u32; lanes] {
  var sum = by_lane(k => @level[k] + F32(first_code * codes + first_code))
  for starts in band_starts {
    for k in 0..lanes {
      sum[k] = if @square[k] >= starts[k] { sum[k] + F32(codes) } else { sum[k] }
    }
  }

  by_lane(k => u32(sum[k].to_int_clamped(0, 255)))
}

// Brings any shade that's lower up to this intensity's level, and leaves its band.
pub fn raise_levels(edit shades: [Shade], hundredths: F32) {
  code = u8(first_code + level_of(hundredths).to_int_clamped(0, top_level))
  for edit shade in shades { shade = max(shade, (shade & ~low_half) | code) }
}

// One half of the byte, with the palette's color for each of its codes.
pub type Half { is_high: Bool, colors: [u8; codes] }

pub fn Half.levels() -> Half {
  var colors = [palette.sea; codes]
  for level in 0..=top_level {
    colors[first_code + level] = palette.of_class(scale.class_of(i32(level * level_hundredths)))
  }

  Half { is_high: false, colors }
}

pub fn Half.bands() -> Half {
  var colors = [palette.sea; codes]
  for band in Band.all { colors[first_code + Int(band)] = palette.of_band(band) }
  Half { is_high: true, colors }
}

// Passes `paint` the offset and the color of each shade in the block that begins at `at`. The
// copies let the compiler keep the colors and the block in vector registers.
pub inline fn Half.each_color(self, shades: [Shade], at: Size, paint: fn(Size, u8)) {
  var colors = [u8(0); codes], halves = [u8(0); block]
  for k in 0..codes { colors[k] = @colors[k] }
  for k in 0..block { halves[k] = shades[at + k] }
  if @is_high {
    for k in 0..block { halves[k] >>= half_bits }
  }

  for k in 0..block { paint(k, colors[halves[k] & low_half]) }
}
