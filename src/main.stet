// quakedrill CONFIG GRID BULLETINS
import cli
import io
import parallel
import system
import ./alert { Step }
import ./bulletins { Bulletin }
import ./config
import ./desk
import ./grid
import ./input { Mistake }
import ./shaking { Model }

// Turns the bulletins of a practice earthquake into maps, captions and regions to announce.
data Options {
  config: cli.File,     // JSON: the threshold, the coefficients and where the grid lies
  grid: cli.File,       // CSV: row, column, softness, region
  bulletins: cli.File,  // CSV: time, kind, origin_time, latitude, longitude, depth_km, magnitude
}

Options is cli.Cli { config as "CONFIG", grid as "GRID", bulletins as "BULLETINS" }

data Failure { exit_code: u8, message: Text }

fn read_input<T: Owned>(file: cli.File, parse: fn(Str) -> T fails Mistake) -> T {
  text = io.read_text(file.path()) catch e { fail Failure { exit_code: 2, message: e.unquoted() } }
  parse(text) catch e {
    fail Failure { exit_code: 1, message: "{file.text()}: {e.message}" }
  }
}

fn rehearse(model: Model, script: [Bulletin]) -> List<Step> {
  forecasts = parallel.map(script, bulletin => {
    if bulletin.news is :estimate(quake) { model.forecast(quake) } else { [] }
  })

  alert.rehearse(script, forecasts, model.config.threshold.units)
}

fn run(options: Options) {
  drill = read_input(options.config, text => config.parse(text))
  script = read_input(options.bulletins, bulletins.parse)
  model = Model.new(drill, read_input(options.grid, text => grid.parse(text, drill.grid)))
  steps = rehearse(model, script)
  io.write_stdout(desk.report(steps, model.grid.regions)) catch e {
    fail Failure { exit_code: 3, message: e.unquoted() }
  }
}

fn main() -> u8 {
  options = cli.read<Options>("quakedrill") catch e { return cli.report(e) }
  run(options) catch failure {
    return io.report(failure.exit_code, "quakedrill: {system.unquoted_line(failure.message)}")
  }

  0
}
