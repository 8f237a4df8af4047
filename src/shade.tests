test "each level begins at its own hundredth, though 0.02 isn't exact" {
  for hundredths in -100..1100 {
    expect level_of(F32(hundredths)) == F32(hundredths.floor_div(50).clamp(0, top_level))
  }
}

test "an intensity is above just the levels that are below its own" {
  for hundredths in -100..1100 {
    for level in 0..=top_level {
      expect is_above_level(F32(hundredths), F32(level)) == (level_of(F32(hundredths)) > F32(level))
    }
  }
}

fn color_of(half: Half, shade: Shade) -> u8 {
  var colors = List<u8>()
  half.each_color([shade; block], 0, (_, color) => colors.push(color))
  expect colors == List.filled(block, colors[0])
  colors[0]
}

test "a shade has the colors of its class and its band, before and after it's raised" {
  (levels, bands) = (Half.levels(), Half.bands())

  // Band n begins where X² is n.
  var starts: BandStarts = [[0.0; lanes]; Band.all.size - 1]
  for at, edit start in starts { start = [F32(at + 1); lanes] }
  expect empty_pixel.shades(starts) == [0; lanes]
  expect color_of(levels, 0) == palette.sea and color_of(bands, 0) == palette.sea

  band = each(Band.all)
  for hundredths in -100..1100 {
    var pixel = empty_pixel
    pixel.take_in([level_of(F32(hundredths)); lanes], [F32(Int(band)); lanes])
    var shades = [u8(pixel.shades(starts)[0]); 2]
    raise_levels(edit shades[1..], 450.0)
    for (shade, shown) in [(shades[0], hundredths), (shades[1], max(hundredths, 450))] {
      expect color_of(levels, shade) == palette.of_class(scale.class_of(i32(shown)))
      expect color_of(bands, shade) == palette.of_band(band)
    }
  }
}
