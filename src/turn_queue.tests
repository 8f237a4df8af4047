import ./shaking { Forecast }

// A forecast is (intensity, arrival). Each region's number is its place plus 10.
fn list_of(forecasts: [(i32, Int)]) -> List<Listing> {
  List.filled_by(forecasts.size, place => {
    (intensity, arrival) = forecasts[place]
    Listing { region: place + 10, announced_at: 0, forecast: Forecast { intensity, arrival } }
  })
}

test "waiting regions go first, then those that have time, then the strongest" {
  listed = list_of([
    (500, 9000),  // It's reached at this very millisecond.
    (501, 1000),
    (700, 9001),
    (450, 9001),
    (450, 1000),  // It's waiting.
    (500, 1000),
    (700, 9001),
    (700, 9001),  // It's waiting.
  ])
  last_turns: LastTurns = Map.of_pairs([(10, 0), (11, 0), (12, 2), (13, 1), (15, 0), (16, 2)])
  order: List<Size> = [4, 7, 3, 2, 6, 1, 0, 5]
  lines = each(1..=9)

  var queue = Queue.new(listed)
  expect queue.choose(listed, last_turns, 9000, lines) == order.first_items(lines).sorted()
}

test "a region loses its place in the queue by having a turn, or by being reached" {
  listed = list_of([(500, 2500), (600, 3500)])
  var queue = Queue.new(listed), last_turns = Map<Size, Int>(), shown = List<Size>()
  for now in 0..6000 by 1000 {
    [place] = queue.choose(listed, last_turns, now, 1) else panic("there's one line")
    last_turns[listed[place].region] = now
    shown.push(place)
  }

  expect shown == [0, 1, 0, 1, 1, 1]
}
