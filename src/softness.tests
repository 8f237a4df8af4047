fn list_of(values: [F32]) -> Softnesses {
  var list = Softnesses.new()
  for value in values { list.push(value) }
  list
}

expect list_of([3.05, 0.5, 2.56]) is :narrow(_)
expect list_of([3.06, 0.5, 655.35]) is :hundredths(_)
expect list_of([1.0, 1.001]) is :floats(_)

const edges: List<F32> = [0.5, 1.0, 2.55, 2.56, 3.05, 3.06, 655.35, 655.36, 0.001, 1000.0]
type Edge = Int where 0 <= it < 10

test "every value reads back, whichever forms are joined" (first: List<Edge>, second: List<Edge>) {
  var list = list_of(first.map(at => edges[at]))
  list.append(list_of(second.map(at => edges[at])))
  expect list.list() == (first + second).map(at => edges[at])
}

test "any two values read back" {
  values = [each(edges), each(edges)]
  var joined = list_of(values[..1])
  joined.append(list_of(values[1..]))
  expect list_of(values).list() == values and joined.list() == values
}

test "hundredths are the numbers that their decimals spell" {
  for n in 0..=65_535 {
    expect "{n / 100}.{(n % 100).zero_pad(2)}".to_float().map(x => F32(x)) == of_hundredths(n)
  }
}
