// The three measures of a hanger, and how its young inherit them.
import random { Rng }

pub const min_width = 30
pub const max_width = 50
pub const min_grade = 1
pub const max_grade = 20

pub type Width = Int where min_width <= it <= max_width  // in centimeters
pub type Grade = Int where min_grade <= it <= max_grade

// A hook's grade is how far it curls around the rail.
pub data Shape { width: Width, stiffness: Grade, hook: Grade }

pub table Measure | less: Str               | more: Str {
  width           | "narrower"              | "wider"
  stiffness       | "limper"                | "stiffer"
  hook            | "more open in the hook" | "more curled in the hook"
}

pub fn Measure.taken_of(self, build: Shape) -> Int {
  match self {
    :width => build.width
    :stiffness => build.stiffness
    :hook => build.hook
  }
}

// What makes one hanger better than another. No width is best, since that depends on the garment.
pub fn Shape.strength(self) -> Int { @stiffness + @hook }

pub spec fn is_near(young: Int, left: Int, right: Int) -> Bool {
  min(left, right) - 2 <= young <= max(left, right) + 2
}

pub spec fn takes_after(young: Shape, left: Shape, right: Shape) -> Bool {
  is_near(young.width, left.width, right.width)
    and is_near(young.stiffness, left.stiffness, right.stiffness)
    and is_near(young.hook, left.hook, right.hook)
}

// This favors neither direction, so that the herd's drift comes from who gets to breed.
fn inherit(left: Int, right: Int, edit rng: Rng) -> Int {
  claim is_near(result, left, right)

  blended = rng.between(min(left, right), max(left, right))
  blended + rng.between(-2, 2)
}

// A measure that would run off its scale stops at the end of it.
pub fn blend(left: Shape, right: Shape, edit rng: Rng) -> Shape {
  claim takes_after(result, left, right)

  width = inherit(left.width, right.width, edit rng).clamp(min_width, max_width)
  stiffness = inherit(left.stiffness, right.stiffness, edit rng).clamp(min_grade, max_grade)
  hook = inherit(left.hook, right.hook, edit rng).clamp(min_grade, max_grade)
  Shape { width, stiffness, hook }
}
