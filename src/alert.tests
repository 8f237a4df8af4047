import ./bulletins { News, Quake }

const quake = Quake {
  origin_time: 0,
  latitude: 34.0,
  longitude: 137.0,
  depth_km: 10.0,
  magnitude: 7.0,
}

// Rehearses a bulletin each second at a threshold of 4.50. A forecast is (intensity, arrival).
fn steps_for(script: [(News, List<(i32, Int)>)]) -> List<Step> {
  var history = History.new(450)
  for i, (news, pairs) in script {
    forecasts = pairs.map(((intensity, arrival)) => Forecast { intensity, arrival })
    history.add(Bulletin { time: 1000 * i, news }, forecasts)
  }

  history.steps
}

fn regions_in(step: Step) -> List<Int> { step.listed.map(listing => Int(listing.region)) }

test "a region is listed from the threshold until the alert is over" {
  steps = steps_for([
    (:estimate(quake), [(449, 9000), (100, 9000)]),
    (:estimate(quake), [(450, 9000), (100, 9000)]),
    (:estimate(quake), [(100, 7000), (500, 9000)]),
    (each(News.end, News.cancel), []),
    (:estimate(quake), [(449, 9000), (500, 9000)]),
  ])

  expect steps.map(regions_in) == [[], [0], [1, 0], [], [1]]
  expect steps[2].listed[1] == Listing {
    region: 0,
    announced_at: 1000,
    forecast: Forecast { intensity: 100, arrival: 7000 },
  }

  expect steps[4].is_new(steps[4].listed[0])
}

test "ties go to the soonest, then the strongest, then the first in the grid's file" {
  steps = steps_for([(:estimate(quake), [(700, 9000), (500, 8000), (600, 8000), (500, 8000)])])
  expect regions_in(steps[0]) == [2, 1, 3, 0]
}

test "a region that dips below the threshold and comes back isn't new again" {
  steps = steps_for([
    (:estimate(quake), [(500, 1000), (100, 9000)]),
    (:estimate(quake), [(100, 1000), (500, 9000)]),
    (:estimate(quake), [(700, 1000), (500, 9000)]),
  ])

  expect regions_in(steps[2]) == [1, 0]
  expect not steps[2].listed.any(listing => steps[2].is_new(listing))
}

type NearThreshold = i32 where 447 <= it <= 451

test "each list matches a search of the whole history" (
  script: List<(News, [(NearThreshold, u8); 4])>,
) {
  steps = steps_for(
    script.map(
      ((news, pairs)) => (news, pairs.map(((intensity, arrival)) => (i32(intensity), Int(arrival))))
    )
  )
  for now in 0..script.size {
    began = (script[..now + 1].find_last_where(((news, _)) => news is :end | :cancel) else -1) + 1
    var expected = List<Int>()
    for then in reverse began..now + 1 {
      var announced = List<Int>()
      for region in 0..4 {
        first = script[began..].find_where(((_, pairs)) => pairs[region].0 >= 450)
        if first == then - began { announced.push(region) }
      }

      latest = script[now].1
      expected.append(announced.sorted_by(region => (latest[region].1, -latest[region].0)))
    }

    expect regions_in(steps[now]) == expected
  }
}
