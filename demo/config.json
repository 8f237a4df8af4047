{
  "threshold": 4.5,
  "wave_speed_km_s": 3.5,
  "fading": {
    "constant": 0.46,
    "magnitude": 1.0,
    "depth": 0.0065,
    "spreading": 1.72,
    "absorption": 0.0034,
    "softness": 1.72,
    "near_km": 0.0028,
    "near_growth": 0.5
  },
  "grid": {
    "north": 35.5,
    "west": 136.0,
    "cell_height_arcsec": 150,
    "cell_width_arcsec": 180
  }
}
