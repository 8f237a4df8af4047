// Runs a drill on all cores, a batch of bulletins at a time, so that little of it is in memory.
import cores
import io
import parallel
import ./alert { Step }
import ./bulletins { Bulletin }
import ./maps { Atlas }
import ./palette
import ./png
import ./shaking { Model }

const estimates_per_batch = 32

// Passes each map to `save`, with its bulletin's number. Returns all of the drill's steps, and the
// first failure to save, after which later batches get no maps.
pub fn run(
  model: Model,
  script: [Bulletin],
  save: concurrent fn(Int, [u8]) fails io.Error,
) -> (List<Step>, io.Error?) {
  atlas = Atlas.new(model, script.filter_map(Bulletin.quake))
  var steps = List<Step>(), unsaved: io.Error? = none
  for batch in in_batches(script, estimates_per_batch) {
    forecasts = parallel.map(batch, bulletin => {
      if bulletin.quake() is some(quake) { model.forecast(quake) } else { [] }
    })

    first = steps.size
    standing = steps.last()?.listed else []
    steps.append(alert.rehearse(batch, forecasts, model.config.threshold.units, standing))
    if unsaved is not none { continue }
    failures = cores.map(List.filled_by(batch.size, k => first + k), i => {
      frame = atlas.draw(model, i + 1, steps[i], try script[i].quake())
      save(i + 1, png.encode(frame.width, frame.pixels, palette.colors)) catch e { return some(e) }
      none
    })

    for failure in failures { unsaved = unsaved else failure }
  }

  (steps, unsaved)
}

// Cuts the script before each estimate that wouldn't fit in a batch.
fn in_batches(script: [Bulletin], room: Int) -> List<[Bulletin]> {
  var batches = List<[Bulletin]>(), start = 0, estimates = 0
  for i, bulletin in script {
    if bulletin.quake() is none { continue }
    if estimates == room {
      batches.push(script[start..i])
      (start, estimates) = (i, 0)
    }

    estimates += 1
  }

  batches.push(script[start..])
  batches
}

test "the batches have every bulletin, and all but the last are full" (script: List<Bulletin>) {
  batches = in_batches(script, 3)
  expect batches.flat_map(batch => batch.list()) == script
  for at, batch in batches {
    estimates = batch.count(bulletin => bulletin.quake() is not none)
    expect estimates == 3 or (estimates < 3 and at == batches.size - 1)
  }
}
