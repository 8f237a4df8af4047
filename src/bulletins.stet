// The bulletins of a drill, in the order that they reach the desk.
import csv
import ./input { Latitude, Longitude, Mistake }

// A time on the drill's clock, in milliseconds. The clock runs for a million seconds, and an
// earthquake may begin before it starts.
pub const clock_limit = 1_000_000_000
pub type IssueTime = Int where 0 <= it <= clock_limit
pub type OriginTime = Int where -clock_limit <= it <= clock_limit

// A map's name has its bulletin's number, and names with longer numbers are left to the staff.
pub const max_count = 99_999

pub type Depth = F64 where 0.0 <= it <= 1000.0, "must be 0 to 1000"
pub type Magnitude = F64 where 0.0 <= it <= 10.0, "must be 0 to 10"

pub data Quake {
  origin_time: OriginTime,
  latitude: Latitude,
  longitude: Longitude,
  depth_km: Depth,
  magnitude: Magnitude,
}

pub type News = estimate(Quake) | end | cancel
pub data Bulletin { time: IssueTime, news: News }

pub fn Bulletin.quake(self) -> Quake? {
  if @news is :estimate(quake) { quake } else { none }
}

pub spec fn estimates_in(script: [Bulletin]) -> Int {
  script.count(bulletin => bulletin.news is :estimate(_))
}

pub Bulletin is Shown {
  fn text(self) -> Text {
    time = in_seconds(@time)
    match @news {
      :estimate(quake) => "{time} s: {describe(quake)}"
      :end => "{time} s: ended"
      :cancel => "{time} s: canceled"
    }
  }
}

pub fn in_seconds(ms: Int) -> Text { Seconds.units(ms).text().without_trailing_zeros() }

fn describe(quake: Quake) -> Text {
  latitude = quake.latitude.abs().to_fixed(2) + if quake.latitude < 0.0 { "S" } else { "N" }
  longitude = quake.longitude.abs().to_fixed(2) + if quake.longitude < 0.0 { "W" } else { "E" }
  magnitude = quake.magnitude.to_fixed(2)
  "M{magnitude.trim_suffix("0")} at {latitude} {longitude}, {quake.depth_km.to_fixed(0)} km deep"
}

type Seconds = Decimal(3)
type IssueSeconds = Seconds where 0 <= it <= 1_000_000, "must be 0 to 1000000"
type OriginSeconds = Seconds where -1_000_000 <= it <= 1_000_000, "must be -1000000 to 1000000"
type Kind = estimate | end | cancel

data Row {
  time: IssueSeconds,
  kind: Kind,
  origin_time: OriginSeconds?,
  latitude: Latitude?,
  longitude: Longitude?,
  depth_km: Depth?,
  magnitude: Magnitude?,
}

Row is csv.Csv

pub spec fn is_in_order(script: [Bulletin]) -> Bool {
  every j in 0..script.size {
    every i in 0..j { script[i].time < script[j].time }
  }
}

pub fn parse(text: Str) -> List<Bulletin> {
  claim if succeeds { is_in_order(result) }
  claim if succeeds { result.size <= 99_999 }

  var bulletins = List<Bulletin>()
  input.each_row<Row>(text, (take row, line) => {
    if bulletins.size >= max_count {
      fail Mistake.on_line(line, "there are more than {max_count.with_commas()} bulletins")
    }

    time = row.time.units

    // A bulletin that shared its time with the next one would never be on the air.
    if bulletins.last() is some(previous) and time <= previous.time {
      fail Mistake.on_line(line, "time: must be later than the bulletin before")
    }

    bulletins.push(Bulletin { time, news: news_in(row, line) })
  })

  if bulletins.is_empty() { fail Mistake { message: "there are no bulletins" } }
  bulletins
}

fn news_in(row: Row, line: Int) -> News {
  match row.kind {
    :end => :end
    :cancel => :cancel
    :estimate => {
      quake =
        quake_in(row) else fail Mistake.on_line(line, "an estimate needs a value in every column")
      if quake.origin_time > row.time.units {
        fail Mistake.on_line(line, "origin_time: can't be later than the bulletin")
      }

      :estimate(quake)
    }
  }
}

fn quake_in(row: Row) -> Quake? {
  Quake {
    origin_time: (try row.origin_time).units,
    latitude: try row.latitude,
    longitude: try row.longitude,
    depth_km: try row.depth_km,
    magnitude: try row.magnitude,
  }
}
