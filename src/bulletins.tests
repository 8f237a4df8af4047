import ./samples { bulletins_header }

fn parse_rows(rows: Str) -> List<Bulletin> { parse(bulletins_header + rows) }

test "each kind of bulletin is read" {
  quake = Quake {
    origin_time: -1250,
    latitude: 34.5,
    longitude: 137.0,
    depth_km: 20.0,
    magnitude: 6.6,
  }

  expect parse_rows("0, estimate, -1.25, 34.5, 137, 20, 6.6\n0.001,cancel,,,,,\n60,end,,,,,") == [
    Bulletin { time: 0, news: :estimate(quake) },
    Bulletin { time: 1, news: :cancel },
    Bulletin { time: 60_000, news: :end },
  ]
}

fn mistake_in(rows: Str) -> Text {
  _ = parse_rows(rows) catch mistake { return mistake.message }
  "accepted"
}

expect mistake_in("") == "there are no bulletins"

expect mistake_in("5,end,,,,,\n4,end,,,,,")
  == "time: must be later than the bulletin before, on line 3"

expect mistake_in("5,end,,,,,\n5,end,,,,,")
  == "time: must be later than the bulletin before, on line 3"

expect mistake_in("-1,end,,,,,") == "time: must be 0 to 1000000, on line 2"
expect mistake_in("1000000,estimate,-1000000,-90,180,1000,10") == "accepted"

expect mistake_in("5,estimate,5.001,34,137,20,6")
  == "origin_time: can't be later than the bulletin, on line 2"

expect mistake_in("5,estimate,0,34,137,,6")
  == "an estimate needs a value in every column, on line 2"

expect mistake_in("5,estimate,0,137,34,20,6") == "latitude: must be -90 to 90, on line 2"
expect mistake_in("5,estimate,0,34,137,20,66") == "magnitude: must be 0 to 10, on line 2"
expect mistake_in("5,estimate,0,34,137,20,NaN").starts_with("magnitude: ")
expect mistake_in("5,stop,,,,,").starts_with("kind: ")
