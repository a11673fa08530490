// What the player can do while the door is open. Hangers are given by name or initial.
part of game

pub type Chore =
  | hang_laundry
  | hang(Garment, on: Text)
  | unhang(Garment)
  | keep(List<Text>)
  | release(List<Text>)
  | move(List<Text>, Side, anchor: Text)
  | sort(Measure)
  | give(List<Text>)
  | untangle(Text)
  | trade(Text, Customer)

pub type Refusal =
  | no_such_hanger(Text)
  | not_owned_yet(Garment)
  | too_early_to_unhang(Garment)
  | tangled
  | not_tangled
  | beside_itself
  | no_open_order(Customer)
  | unfit(Hanger, Flaw, Customer)
  | too_few_pulls(left: Int)

pub fn Game.perform(edit self, chore: Chore) {
  // A chore that's refused changes nothing.
  claim if fails { identical(self, old self) }

  // A gift takes just the hangers that were named, with their clumps.
  claim if succeeds and chore is :give(names) { gives_away_just(names, old @rail, @rail) }

  // Any hanger on the rail can be given away while there's a pull left, and it costs just the one.
  claim if chore is :give([name]) {
    succeeds == (old @pulls_left > 0 and (old @rail.places).any(place => place.has_hanger(name)))
      and (fails or @pulls_left == old @pulls_left - 1)
  }

  // A trade swaps just the hanger that was named, with its clump.
  claim if succeeds and chore is :trade(name, customer) {
    trades_just(name, customer, old @rail, @rail)
  }

  // A trade goes through just when it's allowed, and costs one pull.
  claim if chore is :trade(name, customer) {
    succeeds == (old self).allows_trade(name, customer)
      and (fails or @pulls_left == old @pulls_left - 1)
  }

  // Only a trade puts a customer in debt, and no chore scores, draws by chance or alters an order.
  claim if succeeds {
    @owing == if chore is :trade(_, customer) { old @owing + [customer] } else { old @owing }
  }

  claim @history == old @history and @founders == old @founders and identical(@rng, old @rng)

  // Every other chore leaves the same hangers on the rail, with the same names and
  // shapes.
  claim chore is :give(_) | :trade(_, _) or is_permutation(@rail.census(), (old @rail).census())

  // A sort always works, and only reorders the places, so each hanger keeps its garment, its ribbon
  // and its clump. The pulls, and all else in the game, stay as they were.
  claim if chore is :sort(_) {
    succeeds
      and is_permutation(@rail.places, old @rail.places)
      and identical(self, Game { ..old self, rail: @rail })
  }

  claim if chore is :sort(measure) { rail.is_sorted_from(old @rail, @rail, measure) }

  // Any garment that has arrived can be unhung.
  claim if chore is :unhang(item) { succeeds == (item.arrives <= @week()) }

  // Only unhanging sets a garment aside, and only hanging it by hand undoes that.
  claim if succeeds {
    every item: Garment {
      @set_aside.has(item) == match chore {
        :unhang(named) if named == item => true
        :hang(named, _) if named == item => false
        else => (old @set_aside).has(item)
      }
    }
  }

  match chore {
    :hang_laundry => habit.hang_up(edit @rail, @laundry())
    :hang(item, name) => @hang(item, @locate(name))
    :unhang(item) => @unhang(item)
    :keep(names) => for at in @locate_all(names) { @rail.tie_ribbon(at) }
    :release(names) => for at in @locate_all(names) { @rail.untie_ribbon(at) }
    :move(names, side, anchor) => @move(@locate_all(names), side, @locate(anchor))
    :sort(measure) => @rail.sort(measure)
    :give(names) => @give(names)
    :untangle(name) => @untangle(@locate(name))
    :trade(name, customer) => @trade(name, customer)
  }
}

// Nothing calls this. It's here for its claim: a second sort by the same measure moves nothing.
pub fn sorting_twice_is_sorting_once(take state: Game, measure: Measure) -> Bool {
  claim succeeds and result

  state.perform(:sort(measure))
  once = copy state.rail
  state.perform(:sort(measure))
  state.rail == once
}

// Each name picks out just one place, so no second hanger or clump comes out with it.
spec fn picks_one_place(name: Str, wardrobe: Rail) -> Bool {
  wardrobe.places.count(place => place.has_hanger(name)) == 1
}

// Giving a hanger away removes its whole clump, and leaves the rest of the rail as it was.
spec fn gives_away_just(names: [Text], was: Rail, now: Rail) -> Bool {
  now.places == was.places.filter(place => not names.any(name => place.has_hanger(name)))
    and every name in names { picks_one_place(name, was) }
}

// A trade takes just the named hanger or its clump, and leaves the promised one in its place, under
// a name that none of them had.
spec fn trades_just(name: Str, customer: Customer, was: Rail, now: Rail) -> Bool {
  picks_one_place(name, was) and any at, place in was.places {
    place.has_hanger(name) and rail.is_exchanged(was, now, at, customer.sends)
  }
}

// A trade needs a pull, an order that's open, and a hanger of this name that fits it.
spec fn Game.allows_trade(self, name: Str, customer: Customer) -> Bool {
  @pulls_left > 0
    and customer.opens <= @history.size + 1 <= customer.closes
    and times_paid(@history, customer) == 0
    and not @owing.has(customer)
    and any member: Hanger {
      @rail.has(member)
        and member.answers_to(name)
        and orders.fits(member.shape, customer, @founders)
    }
}

fn Game.locate(self, name: Str) -> Size { @rail.find(name) else fail Refusal.no_such_hanger(name) }

// A place is listed once, even if two of the names are in one clump.
fn Game.locate_all(self, names: [Text]) -> List<Size> {
  claim succeeds == every name in names { @rail.places.any(place => place.has_hanger(name)) }
  claim if succeeds { min(names.size, 1) <= result.size <= names.size }

  var found = List<Size>()
  for name in names { found.push_unique(@locate(name)) }
  found
}

fn Game.hang(edit self, item: Garment, at: Size) {
  if item.arrives > @week() { fail Refusal.not_owned_yet(item) }
  if @rail.places[at] is :clump(_) { fail Refusal.tangled }
  @rail.hang(item, at)
  @set_aside.retain(other => other != item)
}

fn Game.unhang(edit self, item: Garment) {
  if item.arrives > @week() { fail Refusal.too_early_to_unhang(item) }
  @rail.unhang(item)
  @set_aside.push_unique(item)
}

fn Game.move(edit self, chosen: [Size], side: Side, anchor: Size) {
  if chosen.has(anchor) { fail Refusal.beside_itself }
  @rail.line_up(chosen, side, anchor)
}

fn Game.spend_pulls(edit self, count: Size) {
  if count > @pulls_left { fail Refusal.too_few_pulls(@pulls_left) }
  @pulls_left -= count
}

fn Game.give(edit self, names: [Text]) {
  // This keeps the proof of `perform` quick.
  claim if succeeds { gives_away_just(names, old @rail, @rail) }

  prove every name in names { @rail.places.count(place => place.has_hanger(name)) <= 1 } by {
    rail.name_picks_one_place(@rail, name)
  }

  @spend_pulls(@locate_all(names).size)
  @rail.pull(names)
}

fn Game.untangle(edit self, at: Size) {
  if @rail.places[at] is not :clump(_) { fail Refusal.not_tangled }
  @spend_pulls(1)
  @rail.untangle(at)
}

// Only the hanger that's named has to fit, though its whole clump goes.
fn Game.trade(edit self, name: Str, customer: Customer) {
  // These keep the proof of `perform` quick.
  claim if fails { identical(self, old self) }
  claim succeeds == (old self).allows_trade(name, customer)
  claim if succeeds { trades_just(name, customer, old @rail, @rail) }

  proof rail.name_picks_one_place(@rail, name)
  at = @locate(name)
  offered = @rail.places[at].hangers().first_where(member => member.answers_to(name))
    else panic("the name was found in this place")
  proof rail.name_picks_one_hanger(@rail, name, offered)
  if @status_of(customer) is not :open { fail Refusal.no_open_order(customer) }
  if customer.needs(@founders).flaw_in(offered.shape) is some(flaw) {
    fail Refusal.unfit(offered, flaw, customer)
  }

  @spend_pulls(1)
  @rail.exchange(at, customer.sends, edit @register)
  @owing.push(customer)
}
