// quakedrill CONFIG GRID BULLETINS --out FOLDER [--lines N] [--turn N] [--language en|ja]
//   [--heading TEXT]
import cli
import io
import system
import ./alert { History, Step }
import ./bulletins { Bulletin }
import ./captions
import ./config
import ./desk
import ./failure { Failure }
import ./heading { Heading }
import ./input_files
import ./out_folder
import ./rehearsal
import ./running_order { Segment }
import ./shaking { Model }
import ./wording { Language }

// A path can come to name another folder during a run, so only an open folder is ever changed.
// These two claims are in main's file so that they cover every module.
claim never uses files except [
  files.read,
  io.Folder.open_or_create,
  io.Folder.lock,
  io.Folder.remove,
  io.Folder.save,
  io.Folder.save_with,
  io.Folder.sync,
]

claim before io.Folder.open_or_create(_) { not io.Folder.open_or_create called }

// Turns the bulletins of a practice earthquake into maps, captions and regions to announce.
data Options {
  config: cli.File,  // JSON: the threshold, the coefficients and where the grid lies
  grid: cli.File,  // CSV: row, column, softness, region
  bulletins: cli.File,  // CSV: time, kind, origin_time, latitude, longitude, depth_km, magnitude
  out: cli.File,  // the folder for the maps and the captions
  lines: running_order.Lines = 4,  // how many regions a caption has room for
  turn: running_order.TurnSeconds?,  // let regions take turns of N seconds, from 1 to 60
  language: Language = :en,  // the captions' language
  heading: cli.AnyText?,  // an alert caption's first line: up to 40 characters, with 訓練 and DRILL
}

Options is cli.Cli {
  config as "CONFIG",
  grid as "GRID",
  bulletins as "BULLETINS",
  out as "--out FOLDER",
  lines as "--lines N",
  turn as "--turn N",
  language as "--language",
  heading as "--heading TEXT"
}

fn read_heading(given: cli.AnyText?) -> Heading? {
  text = (try given).text()
  Heading.parse(text) catch e {
    fail Failure { exit_code: 2, message: "--heading: {e.message}" }
  }
}

spec fn is_drill(steps: [Step], regions: [Text], model: Model, script: [Bulletin]) -> Bool {
  regions == model.grid.regions and any rehearsal.run(its_model, its_script, _) returned drill {
    identical(its_model, model)
      and identical(its_script, script)
      and identical(steps, drill.0.steps)
  }
}

spec fn is_planned(segments: [Segment], steps: [Step], options: Options) -> Bool {
  any running_order.plan(its_steps, lines, turn) returned planned {
    identical(its_steps, steps)
      and lines == options.lines
      and turn == options.turn
      and segments == planned
  }
}

// Writes all the results, and returns the drill's steps.
fn rehearse(model: Model, script: [Bulletin], options: Options, heading: Heading?) -> History {
  proved require bulletins.is_in_order(script)

  // The writers get this drill's own lists, whole, and a running order for the options given.
  claim before captions.write(steps, segments, regions, language, its_heading, _) {
    is_drill(steps, regions, model, script)
      and is_planned(segments, steps, options)
      and language == options.language
      and its_heading == heading
  }

  claim before desk.report(steps, segments, regions) {
    is_drill(steps, regions, model, script) and is_planned(segments, steps, options)
  }

  claim if succeeds { captions.write returned _ and desk.report returned _ }

  folder = io.Folder.open_or_create(options.out.path())
  lock = folder.lock()  // Runs that share a folder take turns.
  inputs = [options.config, options.grid, options.bulletins]
  out_folder.check_and_clear(folder, options.out.path(), inputs)

  (history, unsaved) = rehearsal.run(model, script, (number, file) => {
    folder.save(out_folder.map_name(number), file, durable: false)
  })

  segments = running_order.plan(history.steps, options.lines, options.turn)

  // The captions are saved even if a map couldn't be.
  folder.save_with(out_folder.captions_name, fill: add => {
    captions.write(history.steps, segments, model.grid.regions, options.language, heading, add)
  })

  _ = take lock  // A slow reader of the list mustn't hold up another run.
  if unsaved is some(error) { fail error }
  io.write_stdout(desk.report(history.steps, segments, model.grid.regions))
  history
}

fn run(options: Options) {
  heading = read_heading(options.heading)
  drill = input_files.read_whole(options.config, :json, text => config.parse(text))
  script = input_files.read_whole(options.bulletins, :csv, bulletins.parse)
  model = Model.new(drill, input_files.read_grid(options.grid, drill.grid))
  history = rehearse(model, script, options, heading) catch io.Error(e) {
    fail Failure { exit_code: 3, message: e.unquoted() }
  }

  if history.steps.last() is some(last) and not last.listed.is_empty() {
    io.print_error("quakedrill: no bulletin ends or cancels the alert, so its caption stays up")
  }
}

fn main() -> u8 {
  options = cli.read<Options>("quakedrill") catch e { return cli.report(e) }
  run(options) catch failure {
    return io.report(failure.exit_code, "quakedrill: {system.unquoted_line(failure.message)}")
  }

  0
}
