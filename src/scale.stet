// The Japan Meteorological Agency's ten classes of seismic intensity.

pub table Class | label: Str | japanese: Str {
  zero          | "0"        | "震度0"
  one           | "1"        | "震度1"
  two           | "2"        | "震度2"
  three         | "3"        | "震度3"
  four          | "4"        | "震度4"
  five_lower    | "5-"       | "震度5弱"
  five_upper    | "5+"       | "震度5強"
  six_lower     | "6-"       | "震度6弱"
  six_upper     | "6+"       | "震度6強"
  seven         | "7"        | "震度7"
}

pub table class_of(hundredths: i32) -> Class {
  ..50     => :zero
  50..150  => :one
  150..250 => :two
  250..350 => :three
  350..450 => :four
  450..500 => :five_lower
  500..550 => :five_upper
  550..600 => :six_lower
  600..650 => :six_upper
  else     => :seven
}

test "each class begins where the agency says" {
  starts: List<i32> = [50, 150, 250, 350, 450, 500, 550, 600, 650]
  expect starts.map(start => class_of(start).label).join(" ") == "1 2 3 4 5- 5+ 6- 6+ 7"
  expect starts.map(start => class_of(start - 1).label).join(" ") == "0 1 2 3 4 5- 5+ 6- 6+"
  expect class_of(-300) == :zero
}
