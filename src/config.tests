import ./samples { demo_config }

test "the demo's configuration is read" {
  config = parse(demo_config)
  expect config.threshold.units == 450
  expect config.fading.near_km == 0.0028
  expect config.grid.cell_width_arcsec == 180.0
}

fn mistake_after(from: Str, to: Str) -> Text {
  _ = parse(demo_config.replace(from, to)) catch mistake { return mistake.message }
  "accepted"
}

expect mistake_after("3.5", "0") == `"wave_speed_km_s": must be 0.1 to 100`
expect mistake_after("0.46", "1e999") == `"fading.constant": is out of range`
expect mistake_after("0.46", `"NaN"`) == `"fading.constant": must be -100 to 100`
expect mistake_after("4.5", "4.505") == `"threshold": must have at most 2 digits after the point`
expect mistake_after("spreading", "spread").ends_with("Did you mean spreading?")

// Papers print this term with a minus sign. Copying the sign would make shaking grow with distance.
expect mistake_after("0.0034", "-0.0034") == `"fading.absorption": must be 0 to 0.1`
