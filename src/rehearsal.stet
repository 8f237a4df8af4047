// Runs a drill on all cores, a batch of bulletins at a time, so that little of it is in memory.
import cores
import io
import parallel
import ./alert { Step }
import ./batch { Batch, Lane, lanes }
import ./bulletins { Bulletin }
import ./maps { Atlas }
import ./shaking { Forecast, Model }
import ./sweep { Swept }

// Passes each map to `save`, with its bulletin's number. Returns all of the drill's steps, and the
// first failure to save, after which later batches get no maps.
pub fn run(
  model: Model,
  script: [Bulletin],
  save: concurrent fn(Int, [u8]) fails io.Error,
) -> (List<Step>, io.Error?) {
  quakes = script.filter_map(Bulletin.quake)
  atlas = Atlas.new(model.grid, quakes)
  batches = in_batches(script, lanes)
  var steps = List<Step>(), unsaved: io.Error? = none
  var prepared: Batch? = none
  if not quakes.is_empty() {
    prepared = Batch.new(model, atlas.tiling.columns, batches[0])
  }

  for at, part in batches {
    estimates = List.filled_by(part.size, k => k).filter(k => part[k].quake() is not none)
    var forecasts = List.filled(part.size, List<Forecast>()), zones = List<Swept>()
    if prepared.take() is some(terms) {
      zones = parallel.map(
        atlas.tiling.zones,
        zone => sweep.zone(model, atlas.tiling.columns, zone, terms),
      )
      for lane, k in estimates {
        forecasts[k] = sweep.forecasts(model, atlas.tiling, terms, zones, lane)
      }
    }

    first = steps.size
    standing = steps.last()?.listed else []
    steps.append(alert.rehearse(part, forecasts, model.config.threshold.units, standing))

    var jobs = List<Job>()
    if at + 1 < batches.size { jobs.push(:prepare_next) }
    if unsaved is none {
      for lane, k in estimates { jobs.push(:draw(first + k, lane)) }
    }

    outcomes = cores.map(jobs, job => match job {
      :prepare_next => Outcome.prepared(Batch.new(model, atlas.tiling.columns, batches[at + 1]))
      :draw(i, lane) => {
        save(i + 1, atlas.draw(model.grid, i + 1, steps[i], zones, lane)) catch e {
          return Outcome.unsaved(e)
        }

        Outcome.saved
      }
    })

    for outcome in take outcomes {
      match take outcome {
        :prepared(terms) => prepared = terms
        :unsaved(error) => unsaved = unsaved else error
        :saved => {}
      }
    }
  }

  (steps, unsaved)
}

// One core prepares the next batch while the others begin on this one's maps.
type Job = prepare_next | draw(step: Size, lane: Lane)
type Outcome = prepared(Batch) | saved | unsaved(io.Error)

// Cuts the script before each estimate that wouldn't fit in a batch.
fn in_batches(script: [Bulletin], room: Int) -> List<[Bulletin]> {
  var batches = List<[Bulletin]>(), start = 0, estimates = 0
  for i, bulletin in script {
    if bulletin.quake() is none { continue }
    if estimates == room {
      batches.push(script[start..i])
      (start, estimates) = (i, 0)
    }

    estimates += 1
  }

  batches.push(script[start..])
  batches
}

test "the batches have every bulletin, and all but the last are full" (script: List<Bulletin>) {
  batches = in_batches(script, 3)
  expect batches.flat_map(batch => batch.list()) == script
  for at, batch in batches {
    estimates = batch.count(bulletin => bulletin.quake() is not none)
    expect estimates == 3 or (estimates < 3 and at == batches.size - 1)
  }
}
