fn litter(left: Shape, right: Shape) -> List<Shape> {
  var rng = random.new(1)
  List.filled_by(2000, _ => blend(left, right, edit rng))
}

fn distinct(values: [Int]) -> List<Int> { Set.of(values).keys().sorted() }

const wire = Shape { width: 38, stiffness: 4, hook: 10 }
const oak = Shape { width: 41, stiffness: 14, hook: 10 }

test "the young cover their parents' range, and two more on each side" {
  young = litter(wire, oak)
  expect distinct(young.map(shape => Int(shape.width))) == [36, 37, 38, 39, 40, 41, 42, 43]
  expect distinct(young.map(shape => Int(shape.hook))) == [8, 9, 10, 11, 12]
}

test "on average, the young are halfway between their parents" {
  young = if each(true, false) { litter(wire, oak) } else { litter(oak, wire) }
  mean = F64(young.sum(shape => Int(shape.stiffness))) / F64(young.size)
  expect 8.8 < mean < 9.2
}

test "parents at the ends of the scales have young on the scales" {
  extreme = Shape { width: 50, stiffness: 1, hook: 20 }
  young = litter(extreme, extreme)
  expect distinct(young.map(shape => Int(shape.width))) == [48, 49, 50]
  expect distinct(young.map(shape => Int(shape.stiffness))) == [1, 2, 3]
}
