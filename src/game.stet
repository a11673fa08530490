// A whole game: a wardrobe, kept week by week until the wedding.
part chores

import random { Rng }
import ./garment { Garment }
import ./habit
import ./hanger { Hanger, Register }
import ./night { Night }
import ./rail { Place, Rail, Side }
import ./shape { Shape }

pub const last_week = Garment.gown.arrives
pub const pulls_a_week = 3
pub const gown_bonus = 30
const spare_founders = 6

// What came of one week.
pub data Week {
  night: Night,
  stayed_up: List<Garment>,
  never_hung: List<Garment>,
  herd: List<Shape>,  // as it was when the door opened
}

pub type Game {
  pub readonly rail: Rail,
  pub readonly founders: List<Shape>,
  pub readonly history: List<Week> = [],
  pub readonly pulls_left: Size = pulls_a_week,  // for giving away and untangling
  register: Register,
  rng: Rng,
}
  // No two hangers share an initial.
  claim hanger.has_unique_initials(@rail.census())
  // A garment hangs in one place at most, and in none before it has arrived.
  claim every item: Garment {
    @rail.times_hung(item) <= if item.arrives <= @history.size + 1 { 1 } else { 0 }
  }

// Each of the first garments has a hanger that suits it, and the spares are poor things.
fn draw_founders(edit rng: Rng) -> List<Shape> {
  var founders = owned_in(1).map(item => Shape {
    width: rng.between(item.narrowest + 1, item.widest - 1),
    stiffness: item.stiffness + rng.between(2, 4),
    hook: item.hook + rng.between(2, 4),
  })

  for _ in 0..spare_founders {
    founders.push(Shape {
      width: rng.between(38, 48),
      stiffness: rng.between(2, 6),
      hook: rng.between(2, 6),
    })
  }

  rng.shuffle(edit founders)
  founders
}

pub fn Game.new(seed: Int) -> Game {
  var rng = random.new(seed), register = Register {}, herd = List<Hanger>()
  founders = draw_founders(edit rng)
  for at, founder in founders {
    invariant herd.size == at and hanger.has_unique_initials(herd)

    herd.push(register.christen(founder, herd))
  }

  proof rail.bare_row_keeps_initials(herd)
  Game { rail: Rail { places: herd.map(member => Place.bare(member)) }, founders, register, rng }
}

pub fn owned_in(week: Int) -> List<Garment> { Garment.all.filter(item => item.arrives <= week) }

pub fn Game.week(self) -> Int { @history.size + 1 }

pub fn Game.is_over(self) -> Bool { @week() > last_week }

// The basket is whatever isn't on the rail, so a garment has nowhere to get lost.
pub fn Game.basket(self) -> List<Garment> {
  // Each garment that has arrived is in just one place: the basket, or one hanger.
  claim every item: Garment {
    result.count_of(item) + @rail.times_hung(item) == if item.arrives <= @week() { 1 } else { 0 }
  }

  owned_in(@week()).filter(item => not @rail.holds(item))
}

// Hangs what's left of the laundry and closes the door. Afterward about half of the clothes get
// worn, and so make up the next week's laundry.
pub fn Game.end_week(edit self) {
  require not @is_over()

  habit.hang_up(edit @rail, @basket())
  never_hung = @basket()
  events = night.pass(edit @rail, edit @register, edit @rng)
  stayed_up = @rail.places.filter_map(place => place.garment())
  herd = @rail.hangers().map(member => member.shape)
  @history.push(Week { night: events, stayed_up, never_hung, herd })
  @pulls_left = pulls_a_week

  for item in stayed_up {
    if @rng.below(2) == 0 { @rail.unhang(item) }
  }
}

pub fn Week.points(self) -> Int {
  bonus = if @stayed_up.has(:gown) { gown_bonus } else { 0 }
  @stayed_up.size + bonus - @night.falls.count(fall => fall.is_stretch())
}

pub fn Game.score(self) -> Int { @history.sum(week => week.points()) }
