// The inputs that several modules' tests share.
import json
import ./config { Config, Placement }
import ./grid
import ./shaking { Model }

pub const demo_config: Str = embed "../demo/config.json"
pub const demo_grid: Str = embed "../demo/grid.csv"
pub const demo_bulletins: Str = embed "../demo/bulletins.csv"

pub const grid_header = "row,column,softness,region\n"
pub const bulletins_header = "time,kind,origin_time,latitude,longitude,depth_km,magnitude\n"

// The demo's configuration, as it's read.
pub const demo: Config = config.parse(demo_config) catch _ { panic("the demo is valid") }

// Returns the text of the demo's configuration, with its grid somewhere else.
pub fn demo_config_at(north: F64, west: F64, height_arcsec: F64, width_arcsec: F64) -> Text {
  grid = Placement {
    north,
    west,
    cell_height_arcsec: height_arcsec,
    cell_width_arcsec: width_arcsec,
  }

  json.encode(Config { ..demo, grid })
}

// `cells` is the whole text of a grid's file.
pub fn model_of(cells: Str, drill: Config = demo) -> Model {
  Model.new(drill, grid.parse(cells, drill.grid))
}
