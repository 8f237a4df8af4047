// Runs a drill on all cores, a batch of bulletins at a time, so that little of it is in memory.
import cores
import io
import parallel
import ./alert { Step }
import ./batch { Batch, lanes }
import ./bulletins { Bulletin }
import ./maps { Atlas }
import ./shaking { Model }
import ./sweep

// Passes each map to `save`, with its bulletin's number. Returns all of the drill's steps, and the
// first failure to save, after which later batches get no maps.
pub fn run(
  model: Model,
  script: [Bulletin],
  save: concurrent fn(Int, [u8]) fails io.Error,
) -> (List<Step>, io.Error?) {
  atlas = Atlas.new(model.grid, script.filter_map(Bulletin.quake))
  var steps = List<Step>(), unsaved: io.Error? = none
  for bulletins in in_batches(script, lanes) {
    first = steps.size
    estimates = List.filled_by(bulletins.size, k => k).filter(k => bulletins[k].quake() is not none)
    var forecasts = List.filled(bulletins.size, List<shaking.Forecast>())
    var zones = List<sweep.Swept>()
    if not estimates.is_empty() {
      terms = Batch.new(model, atlas.tiling.columns, bulletins)
      zones = parallel.map(
        atlas.tiling.zones,
        zone => sweep.zone(model, atlas.tiling.columns, zone, terms),
      )
      for lane, k in estimates {
        forecasts[k] = sweep.forecasts(model, atlas.tiling, terms, zones, lane)
      }
    }

    standing = steps.last()?.listed else []
    steps.append(alert.rehearse(bulletins, forecasts, model.config.threshold.units, standing))
    if unsaved is not none { continue }
    failures = cores.map(List.filled_by(estimates.size, lane => lane), lane => {
      i = first + estimates[lane]
      file = atlas.draw(model.grid, i + 1, steps[i], zones, lane)
      save(i + 1, file) catch e { return some(e) }
      none
    })

    for failure in failures { unsaved = unsaved else failure }
  }

  (steps, unsaved)
}

// Cuts the script before each estimate that wouldn't fit in a batch.
fn in_batches(script: [Bulletin], room: Int) -> List<[Bulletin]> {
  var batches = List<[Bulletin]>(), start = 0, estimates = 0
  for i, bulletin in script {
    if bulletin.quake() is none { continue }
    if estimates == room {
      batches.push(script[start..i])
      (start, estimates) = (i, 0)
    }

    estimates += 1
  }

  batches.push(script[start..])
  batches
}

test "the batches have every bulletin, and all but the last are full" (script: List<Bulletin>) {
  batches = in_batches(script, 3)
  expect batches.flat_map(batch => batch.list()) == script
  for at, batch in batches {
    estimates = batch.count(bulletin => bulletin.quake() is not none)
    expect estimates == 3 or (estimates < 3 and at == batches.size - 1)
  }
}
