// Runs a drill on all cores, a batch of bulletins at a time, so that little of it is in memory.
import cores
import io
import ./alert { Step }
import ./batch { Batch, lanes }
import ./bulletins { Bulletin }
import ./maps { Atlas }
import ./shaking { Forecast, Model }
import ./sweep { Swept }

// Passes each map to `save`, with its bulletin's number. Returns all of the drill's steps, and the
// first failure to save, after which later batches get no maps.
pub fn run(
  model: Model,
  script: [Bulletin],
  save: concurrent fn(Int, [u8]) fails io.Error,
) -> (List<Step>, io.Error?) {
  atlas = Atlas.new(model.grid, script.filter_map(Bulletin.quake))
  tiles = atlas.tiling
  var zones = List.filled(tiles.zones.size, Swept.empty())
  var steps = List<Step>(), unsaved: io.Error? = none
  for part in in_batches(script, lanes) {
    // For each lane, which of the part's bulletins is in it.
    estimates = List.filled_by(part.size, k => k).filter(k => part[k].quake() is not none)
    var forecasts = List.filled(part.size, List<Forecast>())
    if not estimates.is_empty() {
      terms = Batch.new(model, tiles.columns, part)
      zones.parallel_each((z, edit swept) => {
        swept = sweep.zone(
          model,
          tiles.columns,
          tiles.zones[z],
          terms,
          replace(edit swept, Swept.empty()),
        )
      })

      for lane, k in estimates {
        forecasts[k] = sweep.forecasts(model, tiles, terms, zones, lane)
      }
    }

    first = steps.size
    standing = steps.last()?.listed else []
    steps.append(alert.rehearse(part, forecasts, model.config.threshold.units, standing))
    if unsaved is not none { continue }

    failures = cores.map(List.filled_by(estimates.size, lane => lane), lane => {
      i = first + estimates[lane]
      save(i + 1, atlas.draw(model.grid, i + 1, steps[i], zones, lane)) catch e { return some(e) }
      none
    })

    for failure in failures { unsaved = unsaved else failure }
  }

  (steps, unsaved)
}

// Cuts the script before each estimate that wouldn't fit in a batch.
fn in_batches(script: [Bulletin], room: Int) -> List<[Bulletin]> {
  var batches = List<[Bulletin]>(), start = 0, estimates = 0
  for i, bulletin in script {
    if bulletin.quake() is none { continue }
    if estimates == room {
      batches.push(script[start..i])
      (start, estimates) = (i, 0)
    }

    estimates += 1
  }

  batches.push(script[start..])
  batches
}

test "the batches have every bulletin, and all but the last are full" (script: List<Bulletin>) {
  batches = in_batches(script, 3)
  expect batches.flat_map(batch => batch.list()) == script
  for at, batch in batches {
    estimates = batch.count(bulletin => bulletin.quake() is not none)
    expect estimates == 3 or (estimates < 3 and at == batches.size - 1)
  }
}
