// The player's clothes, and what each needs of a hanger.
import ./shape { Grade, Shape, Width }

// `arrives` is the first week in which the player owns the garment.
pub table Garment | narrowest: Width | widest: Width | stiffness: Grade | hook: Grade
    | arrives: Int {
  tee      | 34 | 44 | 3  | 3  | 1
  blouse   | 36 | 41 | 4  | 5  | 1
  shirt    | 40 | 46 | 6  | 6  | 1
  flannel  | 41 | 47 | 7  | 7  | 1
  cardigan | 35 | 40 | 6  | 8  | 1
  sweater  | 37 | 41 | 8  | 7  | 1
  kilt     | 34 | 46 | 9  | 9  | 1
  blazer   | 42 | 47 | 11 | 10 | 4
  raincoat | 40 | 48 | 10 | 12 | 7
  pullover | 38 | 42 | 12 | 12 | 10
  overcoat | 43 | 49 | 13 | 13 | 13
  gown     | 41 | 44 | 15 | 15 | 16
}

pub fn Garment.is_knit(self) -> Bool { self is :cardigan | :sweater | :pullover }

pub type Flaw = too_wide | too_narrow | too_limp | hook_too_open

// What's asked of a hanger. The stiffness and the hook are the least that will do.
pub data Needs { narrowest: Int, widest: Int, stiffness: Grade, hook: Grade }

// Returns the first reason why a hanger of this shape won't do, if there's any.
pub fn Needs.flaw_in(self, shape: Shape) -> Flaw? {
  if shape.width > @widest { return :too_wide }
  if shape.width < @narrowest { return :too_narrow }
  if shape.stiffness < @stiffness { return :too_limp }
  if shape.hook < @hook { return :hook_too_open }
  none
}

pub fn Garment.needs(self) -> Needs {
  Needs { narrowest: @narrowest, widest: @widest, stiffness: @stiffness, hook: @hook }
}

// Returns the first reason why a hanger of this shape won't hold the garment, if there's any.
pub fn Garment.flaw_in(self, shape: Shape) -> Flaw? {
  claim (result is none) == suits(shape, self)
  claim if result is some(flaw) { has_flaw(shape, self, flaw) }

  @needs().flaw_in(shape)
}

pub spec fn suits(shape: Shape, garment: Garment) -> Bool {
  garment.narrowest <= shape.width <= garment.widest
    and shape.stiffness >= garment.stiffness
    and shape.hook >= garment.hook
}

pub spec fn has_flaw(shape: Shape, garment: Garment, flaw: Flaw) -> Bool {
  match flaw {
    :too_wide => shape.width > garment.widest
    :too_narrow => shape.width < garment.narrowest
    :too_limp => shape.stiffness < garment.stiffness
    :hook_too_open => shape.hook < garment.hook
  }
}

pub fn Garment.is_stretched_by(self, flaw: Flaw) -> Bool { @is_knit() and flaw is :too_wide }
