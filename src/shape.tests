fn litter(left: Shape, right: Shape) -> List<Shape> {
  var rng = random.new(1)
  List.filled_by(2000, _ => blend(left, right, edit rng))
}

fn distinct(values: [Int]) -> List<Int> { Set.of(values).keys().sorted() }

const wire = Shape { width: 38, stiffness: 4, hook: 10 }
const oak = Shape { width: 41, stiffness: 14, hook: 10 }

test "the young cover their parents' range, and two more on each side" {
  young = litter(wire, oak)
  expect distinct(young.map(shape => Int(shape.width))) == [36, 37, 38, 39, 40, 41, 42, 43]
  expect distinct(young.map(shape => Int(shape.hook))) == [8, 9, 10, 11, 12]
}

test "on average, the young are halfway between their parents" {
  young = if each(true, false) { litter(wire, oak) } else { litter(oak, wire) }
  mean = F64(young.sum(shape => Int(shape.stiffness))) / F64(young.size)
  expect 8.8 < mean < 9.2
}

// No two of these parents' measures are near each other, so none can pass for another.
test "each measure is a blend of that measure in both parents" {
  low = Shape { width: 35, stiffness: 3, hook: 13 }
  high = Shape { width: 43, stiffness: 7, hook: 18 }
  young = if each(true, false) { litter(low, high) } else { litter(high, low) }
  expect_spread(young.map(shape => Int(shape.width)), 33, 45)
  expect_spread(young.map(shape => Int(shape.stiffness)), 1, 9)
  expect_spread(young.map(shape => Int(shape.hook)), 11, 20)
}

// The values cover just this range, and lean toward neither end.
pub fn expect_spread(values: [Int], least: Int, most: Int) {
  expect distinct(values) == List.filled_by(most - least + 1, step => least + step)
  expect (F64(values.sum()) / F64(values.size) - F64(least + most) / 2.0).abs() < 0.2
}

test "parents at the ends of the scales have young on the scales" {
  extreme = Shape { width: 50, stiffness: 1, hook: 20 }
  young = litter(extreme, extreme)
  expect distinct(young.map(shape => Int(shape.width))) == [48, 49, 50]
  expect distinct(young.map(shape => Int(shape.stiffness))) == [1, 2, 3]
  expect distinct(young.map(shape => Int(shape.hook))) == [18, 19, 20]
}
