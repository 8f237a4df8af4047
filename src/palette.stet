// The maps' colors, and which of them a cell gets.
import ./countdown { Countdown }
import ./scale { Class }

pub const background: u8 = 0
pub const sea: u8 = 1
pub const white: u8 = 2
pub const black: u8 = 3
pub const drill_mark: u8 = 4
pub const outline: u8 = 5
const fixed_colors: List<u32> = [0x0b1118, 0x16263a, 0xffffff, 0x000000, 0x3ddc84, 0xff4fd8]

// These follow the colors that viewers know from the agency's own maps.
table class_rgb(class: Class) -> u32 {
  :zero       => 0x5c6670
  :one        => 0xaab8c4
  :two        => 0x00aaff
  :three      => 0x2f62ff
  :four       => 0xfae696
  :five_lower => 0xffd800
  :five_upper => 0xff9900
  :six_lower  => 0xff2800
  :six_upper  => 0xa50021
  :seven      => 0xb400a0
}

// Countdowns are colored in bands.
pub table Band | label: Str | rgb: u32 {
  arrived      | "arrived"  | 0xd7263d
  under_5      | "0-4"      | 0xf98e52
  under_10     | "5-9"      | 0xf7d060
  under_15     | "10-14"    | 0x9bd47c
  under_20     | "15-19"    | 0x45b5a4
  under_30     | "20-29"    | 0x3787c0
  under_60     | "30-59"    | 0x5058a8
  later        | "60+"      | 0x5a4a72
}

pub table band_of(left: Countdown) -> Band {
  :arrived         => :arrived
  :seconds(..5)    => :under_5
  :seconds(5..10)  => :under_10
  :seconds(10..15) => :under_15
  :seconds(15..20) => :under_20
  :seconds(20..30) => :under_30
  :seconds(30..60) => :under_60
  else             => :later
}

const bright_colors: List<u32> =
  fixed_colors + Class.all.map(class_rgb) + Band.all.map(band => band.rgb)

// Each color has a darker twin, so that a border can be drawn without hiding the cells under it.
pub const colors: List<u32> =
  bright_colors + bright_colors.map(rgb => rgb - ((rgb >> 2) & 0x3f3f3f))

pub fn of_class(class: Class) -> u8 { u8(fixed_colors.size + Int(class)) }
pub fn of_band(band: Band) -> u8 { u8(fixed_colors.size + Class.all.size + Int(band)) }
pub fn darker(color: u8) -> u8 { u8(bright_colors.size + color) }

expect Set.of(bright_colors).size == bright_colors.size
expect colors[of_class(:seven)] == 0xb400a0 and colors[darker(of_band(:arrived))] == 0xa21d2e

test "a band's label says which countdowns are in it" {
  for seconds in 0..60 {
    (low, some(high)) = band_of(:seconds(seconds)).label.cut('-') else panic("it's a range")
    expect (low.to_int() else 99) <= seconds <= (high.to_int() else 0)
  }

  expect band_of(:seconds(60)).label == "60+"
}
