// Runs a drill on all cores, a batch of bulletins at a time, so that little of it is in memory.
import cores
import io
import ./alert { History }
import ./batch { Batch, Lane, lanes }
import ./bulletins { Bulletin, Quake, estimates_in }
import ./maps { Atlas }
import ./shaking { Forecast, Model }
import ./sweep { Swept }
import ./tiling { Tiling }

// The forecasts are those of the regions' worst cells, in a lane that had the bulletin's estimate.
spec fn is_estimated(model: Model, bulletin: Bulletin, forecasts: [Forecast]) -> Bool {
  if bulletin.news is :estimate(quake) {
    any Batch.new(_, _, _) returned terms { is_estimated_by(terms, model, quake, forecasts) }
  }
}

spec fn is_estimated_by(terms: Batch, model: Model, quake: Quake, forecasts: [Forecast]) -> Bool {
  any lane: Lane {
    terms.has_estimate(lane, model, quake)
      and if terms.is_sound(model) { sweep.are_forecasts(forecasts, model, terms, lane) }
  }
}

spec fn are_all_estimated(model: Model, history: History) -> Bool {
  every i, step in history.steps { is_estimated(model, step.bulletin, history.forecasts[i]) }
}

// Passes each map to `save`, with its bulletin's number. Returns all of the drill's steps, and the
// first failure to save, after which later batches get no maps.
pub fn run(
  model: Model,
  script: [Bulletin],
  save: concurrent fn(Int, [u8]) fails io.Error,
) -> (History, io.Error?) {
  // Each bulletin has its step, in order, whether or not the maps are saved. History's own claims
  // say what each step lists.
  spec drill = result.0
  claim drill.threshold == model.config.threshold.units and drill.steps.size == script.size
  claim every i, step in drill.steps { identical(step.bulletin, script[i]) }
  claim are_all_estimated(model, drill)

  atlas = Atlas.new(model.grid, script.filter_map(Bulletin.quake))
  var zones = List.filled(atlas.tiling.zones.size, Swept.empty())
  var history = History.new(model.config.threshold.units), unsaved: io.Error? = none
  while history.steps.size < script.size {
    // A later batch leaves the earlier steps and their forecasts alone.
    invariant are_all_estimated(model, history)

    first = history.steps.size
    part = first_batch(script[first..], lanes)
    add_batch(edit history, model, atlas.tiling, part, edit zones)
    if unsaved is not none { continue }

    // For each lane, which of the script's bulletins is in it.
    estimates = List.filled_by(part.size, k => first + k).filter(i => script[i].quake() is not none)
    failures = cores.map(List.filled_by(estimates.size, lane => lane), lane => {
      i = estimates[lane]
      file = atlas.draw(model.grid, i + 1, history.steps[i], zones, lane)
      save(i + 1, file) catch e { return some(e) }
      none
    })

    for failure in failures { unsaved = unsaved else failure }
  }

  (history, unsaved)
}

// Adds a step for each bulletin, and leaves what their maps need in `zones`.
fn add_batch(
  edit history: History,
  model: Model,
  tiles: Tiling,
  part: [Bulletin],
  edit zones: [Swept],
) {
  spec first = old history.steps.size
  proved require tiles.is_of(model.grid) and zones.size == tiles.zones.size
  claim history.threshold == old history.threshold and history.steps.size == first + part.size
  claim every i in 0..first { identical(history.steps[i], (old history.steps)[i]) }
  claim every i in first..history.steps.size {
    identical(history.steps[i].bulletin, part[i - first])
  }

  claim every i in 0..first { history.forecasts[i] == (old history.forecasts)[i] }
  claim every i in first..history.steps.size {
    is_estimated(model, part[i - first], history.forecasts[i])
  }

  if part.all(bulletin => bulletin.quake() is none) {
    for bulletin in part { history.add(bulletin, []) }
    return
  }

  terms = Batch.new(model, tiles.columns, part)
  zones.parallel_each((z, edit swept) => {
    invariant if terms.is_sound(model) {
      every done in 0..z { zones[done].is_worst_of(model, terms, tiles.zones[done]) }
    }

    earlier = replace(edit swept, Swept.empty())
    swept = sweep.zone(model, tiles.columns, tiles.zones[z], terms, earlier)
  })

  var lane = 0
  for at, bulletin in part {
    invariant lane == estimates_in(part[..at]) and history.steps.size == first + at
    invariant every i in first..first + at {
      if part[i - first].news is :estimate(quake) {
        is_estimated_by(terms, model, quake, history.forecasts[i])
      }
    }

    if bulletin.quake() is none {
      history.add(bulletin, [])
    } else {
      history.add(bulletin, sweep.forecasts(model, tiles, terms, zones, lane))
      lane += 1
    }
  }
}

// Cuts the script before the first estimate that wouldn't fit in a batch.
fn first_batch(script: [Bulletin], room: Int) -> [Bulletin] {
  claim result.size <= script.size and identical(result, script[..result.size])

  var estimates = 0
  for i, bulletin in script {
    if bulletin.quake() is none { continue }
    if estimates == room { return script[..i] }
    estimates += 1
  }

  script
}

test "the batches have every bulletin, and all but the last are full" (script: List<Bulletin>) {
  var taken = List<Bulletin>()
  while taken.size < script.size {
    batch = first_batch(script[taken.size..], 3)
    taken.extend(batch)
    estimates = batch.count(bulletin => bulletin.quake() is not none)
    expect estimates == 3 or (estimates < 3 and taken.size == script.size)
  }

  expect taken == script
}
