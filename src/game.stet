// A whole game: a wardrobe, kept week by week until the wedding.
part chores

import random { Rng }
import ./breeding
import ./garment { Flaw, Garment }
import ./habit
import ./hanger { Hanger, Register }
import ./night { Night }
import ./orders { Customer, Status }
import ./outlook { Outlook }
import ./rail { Hanging, Place, Rail, Side }
import ./shape { Measure, Shape }
import ./tangling

pub const last_week = Garment.gown.arrives
pub const pulls_a_week = 3
pub const gown_bonus = 30
const spare_founders = 6

// What came of one week.
pub data Week {
  hung_by_habit: List<Hanging> = [],  // as the door closed
  night: Night,
  stayed_up: List<Garment>,
  never_hung: List<Garment>,  // for want of hangers
  set_aside: List<Garment>,
  herd: List<Shape>,  // as it was when the door opened
  paid: List<Customer> = [],
  gave_up: List<Customer> = [],
}

spec fn times_paid(history: [Week], customer: Customer) -> Int {
  history.sum(week => week.paid.count_of(customer))
}

spec fn each_pays_once(history: [Week], owing: [Customer]) -> Bool {
  opaque  // Most proofs about a game don't need this, and are much slower if they look inside.

  every customer: Customer {
    times_paid(history, customer) + owing.count_of(customer) <= 1
  }
}

pub type Game {
  pub readonly rail: Rail,
  pub readonly founders: List<Shape>,
  pub readonly history: List<Week> = [],
  pub readonly pulls_left: Size = pulls_a_week,  // for giving away, trading and untangling
  pub readonly set_aside: List<Garment> = [],    // for this week, out of habit's reach
  pub readonly owing: List<Customer> = [],       // traded with this week, and yet to pay
  register: Register,
  rng: Rng,
}
  // No two hangers share an initial.
  claim hanger.has_unique_initials(@rail.census())
  // A garment hangs in one place at most, and in none before it has arrived.
  claim every item: Garment {
    @rail.times_hung(item) <= if item.arrives <= @history.size + 1 { 1 } else { 0 }
  }
  // A garment that's set aside is in the basket, so neither habit nor anything else has hung it.
  claim every item in @set_aside {
    @rail.times_hung(item) == 0 and item.arrives <= @history.size + 1
  }
  // No order pays twice.
  claim each_pays_once(@history, @owing)

// Each of the first garments has a hanger that suits it, and the spares are poor things.
fn draw_founders(edit rng: Rng) -> List<Shape> {
  var founders = owned_in(1).map(item => Shape {
    width: rng.between(item.narrowest + 1, item.widest - 1),
    stiffness: item.stiffness + rng.between(2, 4),
    hook: item.hook + rng.between(2, 4),
  })

  for _ in 0..spare_founders {
    founders.push(Shape {
      width: rng.between(38, 48),
      stiffness: rng.between(2, 6),
      hook: rng.between(2, 6),
    })
  }

  rng.shuffle(edit founders)
  founders
}

pub fn Game.new(seed: Int) -> Game {
  var rng = random.new(seed), register = Register {}, herd = List<Hanger>()
  founders = draw_founders(edit rng)
  for at, founder in founders {
    invariant herd.size == at and hanger.has_unique_initials(herd)

    herd.push(register.christen(founder, herd))
  }

  proof rail.bare_row_keeps_initials(herd)
  Game { rail: Rail { places: herd.map(member => Place.bare(member)) }, founders, register, rng }
}

pub fn owned_in(week: Int) -> List<Garment> { Garment.all.filter(item => item.arrives <= week) }

pub fn Game.week(self) -> Int { @history.size + 1 }

pub fn Game.is_over(self) -> Bool { @week() > last_week }

pub fn Game.status_of(self, customer: Customer) -> Status {
  claim (result is :filled) == (@owing.has(customer) or times_paid(@history, customer) > 0)
  claim (result is :open)
    == (result is not :filled and customer.opens <= @week() <= customer.closes)

  is_filled = @owing.has(customer) or @history.any(week => week.paid.has(customer))
  customer.status(@week(), is_filled)
}

// Returns the customers whose orders will be missed if the week ends now.
fn Game.out_of_patience(self) -> List<Customer> {
  claim every customer: Customer {
    result.has(customer)
      == (@week() == customer.closes
        and times_paid(@history, customer) + @owing.count_of(customer) == 0)
  }

  Customer.all.filter(customer => @status_of(customer) is :open and @week() == customer.closes)
}

// The basket is whatever isn't on the rail, so a garment has nowhere to get lost.
pub fn Game.basket(self) -> List<Garment> {
  // Each garment that has arrived is in just one place: the basket, or one hanger.
  claim every item: Garment {
    result.count_of(item) + @rail.times_hung(item) == if item.arrives <= @week() { 1 } else { 0 }
  }

  owned_in(@week()).filter(item => not @rail.holds(item))
}

// The part of the basket that habit hangs.
pub fn Game.laundry(self) -> List<Garment> {
  claim every item: Garment {
    result.has(item)
      == (item.arrives <= @week() and @rail.times_hung(item) == 0 and not @set_aside.has(item))
  }

  @basket().filter(item => not @set_aside.has(item))
}

// Returns the rail as it will be when the door closes, with the rest of the laundry hung by habit.
fn Game.rail_at_dusk(self) -> Rail {
  claim habit.only_dresses_free(@rail, result)
  claim every item: Garment { result.times_hung(item) <= Int(item.arrives <= @week()) }

  var dusk = @rail
  habit.hang_up(edit dusk, @laundry())
  dusk
}

// Says what closing the door now would bring, place by place.
pub fn Game.tonight(self) -> List<Outlook> {
  claim result.map(tonight => tonight.place) == @rail.places
  claim outlook.foretells_hanging(result, @rail_at_dusk())

  outlook.foresee(@rail, @rail_at_dusk())
}

// About half of the clothes get worn, and so make up the next week's laundry.
fn wear_some(clothes: [Garment], edit wardrobe: Rail, edit rng: Rng) {
  claim wardrobe.census() == (old wardrobe).census()
  claim wardrobe.clumps() == (old wardrobe).clumps()
  claim every member: Hanger { wardrobe.has(member) == (old wardrobe).has(member) }
  claim every item: Garment { wardrobe.times_hung(item) <= (old wardrobe).times_hung(item) }
  claim every place in wardrobe.places { place is :bare(_) or (old wardrobe.places).has(place) }

  for item in clothes {
    if rng.below(2) == 0 { wardrobe.unhang(item) }
  }
}

spec fn Game.latest(self) -> Week {
  require not @history.is_empty()

  @history[@history.size - 1]
}

// The week that ended most recently.
pub fn Game.latest_week(self) -> read Week {
  require not @history.is_empty()
  claim result == @latest()

  @history[@history.size - 1]
}

// Hangs what's left of the laundry, closes the door for a week, and records what came of it.
pub fn Game.end_week(edit self) {
  require not @is_over()
  claim @history.size == old @history.size + 1 and (old @history).is_prefix_of(@history)
  spec dusk = (old self).rail_at_dusk()

  // What's put down to habit is just what hung at dusk, and wasn't there when the player left off.
  claim every holder: Hanger, item: Garment {
    @latest().hung_by_habit.has(Hanging { garment: item, hanger: holder })
      == (dusk.places.has(:dressed(holder, item))
        and not (old @rail.places).has(:dressed(holder, item)))
  }

  // Only neighbors that both the player and habit left bare breed, and their young take after them.
  claim every birth in @latest().night.births {
    breeding.is_born_of_neighbors(birth, old @rail.places)
      and breeding.is_born_of_neighbors(birth, dusk.places)
  }

  // No hanger vanishes, and the only new ones are those whose births are recorded.
  claim every member: Hanger {
    @rail.has(member)
      == ((old @rail).has(member) or any birth in @latest().night.births { birth.young == member })
  }

  claim @rail.census().size == (old @rail).census().size + @latest().night.births.size
  claim @latest().herd == @rail.census().map(member => member.shape)

  // A garment counts as having stayed up if its hanger suits it, and otherwise as fallen from it.
  claim every holder: Hanger, item: Garment {
    if dusk.places.has(:dressed(holder, item)) {
      @latest().stayed_up.has(item) == garment.suits(holder.shape, item)
    }
  }

  claim every holder: Hanger, item: Garment {
    (any fall in @latest().night.falls { fall.hanger == holder and fall.garment == item })
      == (dusk.places.has(:dressed(holder, item)) and not garment.suits(holder.shape, item))
  }

  claim every fall in @latest().night.falls {
    garment.has_flaw(fall.hanger.shape, fall.garment, fall.flaw)
  }

  // What still hangs afterward is where it was, on a hanger that suits it.
  claim every holder: Hanger, item: Garment {
    if @rail.places.has(:dressed(holder, item)) {
      dusk.places.has(:dressed(holder, item)) and garment.suits(holder.shape, item)
    }
  }

  // Each garment that has arrived is recorded just once, as up, fallen, never hung or set aside.
  claim every item: Garment {
    @latest().stayed_up.count_of(item) + @latest().night.falls.count(fall => fall.garment == item)
      == dusk.times_hung(item)
  }

  claim every item: Garment {
    @latest().never_hung.count_of(item) + @latest().set_aside.count_of(item) + dusk.times_hung(item)
      == Int(item.arrives <= @history.size)
  }

  // What was set aside spends the night in the basket, and is plain laundry again afterward.
  claim every item in old @set_aside { dusk.times_hung(item) == 0 }
  claim every item: Garment { @latest().set_aside.has(item) == (old @set_aside).has(item) }
  claim @set_aside.is_empty()

  // The clumps that are recorded are those that formed or grew, and none has come apart.
  claim @latest().night.clumps == tangling.new_clumps((old @rail).clumps(), @rail.clumps())
  claim tangling.clumps_hold(old @rail, @rail)

  // Just the customers who were traded with this week pay, and the orders stay as they were.
  claim @latest().paid == old @owing and @owing.is_empty() and @founders == old @founders

  // A customer gives up just when the order's last week ends, and it has never been filled.
  claim every customer: Customer {
    @latest().gave_up.has(customer)
      == (@history.size == customer.closes and times_paid(@history, customer) == 0)
  }

  // The night goes as the roster said that it would.
  spec foreseen = (old self).tonight()
  claim outlook.foretells_falls(foreseen, @latest().night)
  claim outlook.warns_of_births(foreseen, @latest().night)
  claim outlook.warns_of_snags(foreseen, @latest().night)

  gave_up = @out_of_patience()
  as_left = replace(edit @rail, @rail_at_dusk())
  hung_by_habit = @rail.hung_since(as_left)
  never_hung = @laundry()
  set_aside = @basket().filter(item => @set_aside.has(item))
  events = night.pass(edit @rail, edit @register, edit @rng)
  stayed_up = @rail.garments()
  proof night.stays_up_if_suited(dusk, @rail, stayed_up)
  herd = @rail.hangers().map(member => member.shape)
  @history.push(Week {
    hung_by_habit,
    night: events,
    stayed_up,
    never_hung,
    set_aside,
    herd,
    paid: @owing,
    gave_up,
  })

  @set_aside = []
  @owing = []
  @pulls_left = pulls_a_week
  wear_some(stayed_up, edit @rail, edit @rng)
}

fn Week.points_for_clothes(self) -> Int {
  bonus = if @stayed_up.has(:gown) { gown_bonus } else { 0 }
  @stayed_up.size + bonus - @night.falls.count(fall => fall.is_stretch())
}

pub fn Week.points(self) -> Int {
  @points_for_clothes() + @paid.sum(customer => customer.points)
}

pub fn Game.score(self) -> Int {
  // Each customer who has paid adds the order's points, once.
  claim result
    == @history.sum(week => week.points_for_clothes())
      + Customer.all
        .filter(customer => times_paid(@history, customer) > 0)
        .sum(customer => customer.points)

  proof add_up_by_customer(@history)
  prove @history.sum(week => week.points())
    == @history.sum(week => week.points_for_clothes())
      + @history.sum(week => week.paid.sum(customer => customer.points))
  prove every customer: Customer { 0 <= times_paid(@history, customer) <= 1 }
  prove Customer.all.sum(customer => customer.points * times_paid(@history, customer))
    == Customer.all
      .filter(customer => times_paid(@history, customer) > 0)
      .sum(customer => customer.points)
  @history.sum(week => week.points())
}

proof fn add_up_by_customer(history: [Week]) {
  claim history.sum(week => week.paid.sum(customer => customer.points))
    == Customer.all.sum(customer => customer.points * times_paid(history, customer))

  if history.last() is some(last) {
    add_up_by_customer(history[..history.size - 1])
    prove last.paid.sum(customer => customer.points)
      == Customer.all.sum(customer => customer.points * last.paid.count_of(customer))
  }
}
