// The customers, each of whom has one order for a hanger.
import ./garment { Needs }
import ./shape { Grade, Shape }

// `founder` says whose width is wanted, and Agnes is 0. `grade` is the least stiffness and hook.
pub table Customer | opens: Int | closes: Int | founder: Size | grade: Grade | points: Int
    | sends: Shape {
  school  | 2  | 5  | 0 | 8  | 4  | Shape { width: 42, stiffness: 16, hook: 5 }
  hotel   | 5  | 8  | 1 | 10 | 6  | Shape { width: 42, stiffness: 5, hook: 16 }
  theater | 8  | 11 | 2 | 12 | 8  | Shape { width: 47, stiffness: 17, hook: 13 }
  museum  | 11 | 14 | 3 | 14 | 12 | Shape { width: 37, stiffness: 14, hook: 17 }
}

pub type Status = coming | open | filled | missed

pub fn Customer.needs(self, founders: [Shape]) -> Needs {
  width = Int(founders[@founder].width)
  Needs { narrowest: width - 1, widest: width + 1, stiffness: @grade, hook: @grade }
}

pub spec fn fits(build: Shape, customer: Customer, founders: [Shape]) -> Bool {
  founders.get(customer.founder) is some(founder)
    and -1 <= build.width - founder.width <= 1
    and build.stiffness >= customer.grade
    and build.hook >= customer.grade
}

pub fn Customer.status(self, week: Int, is_filled: Bool) -> Status {
  if is_filled { return :filled }
  if week < @opens { :coming } else if week <= @closes { :open } else { :missed }
}
