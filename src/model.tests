// Compares the chores with a plain model of them, in which the rail is one flat row of hangers.
import random { Rng }
import ./game { Chore, Game, Refusal }
import ./garment { Garment }
import ./hanger { Hanger }
import ./orders { Customer }
import ./shape { Measure, Shape }

// Hangers that are tangled together share a group, which is the number of the first of them.
data Peg { hanger: Hanger, group: Size, worn: Garment? }

data Model {
  pegs: List<Peg>,
  pulls: Int,
  week: Int,
  aside: Set<Garment>,
  founders: List<Shape>,
  filled: Set<Customer>,
  next_name: Size,
}

fn model_of(state: Game) -> Model {
  var pegs = List<Peg>()
  for place in state.rail.places {
    for member in place.hangers() {
      pegs.push(Peg { hanger: member, group: place.hangers()[0].number, worn: place.garment() })
    }
  }

  Model {
    pegs,
    pulls: state.pulls_left,
    week: state.week(),
    aside: Set.of(state.set_aside),
    founders: state.founders,
    filled: Set.of(Customer.all.filter(customer => state.status_of(customer) is :filled)),
    next_name: game.next_name(state),
  }
}

fn Model.peg_of(self, word: Str) -> Peg {
  for peg in @pegs {
    name = peg.hanger.name().lower_ascii()
    if word == name or word == name[..1] { return peg }
  }

  fail Refusal.no_such_hanger(word)
}

fn Model.group_of(self, word: Str) -> Size { @peg_of(word).group }

fn Model.groups_of(self, words: [Text]) -> List<Size> {
  Set.of(words.map(word => @group_of(word))).keys()
}

fn Model.is_tangled(self, group: Size) -> Bool { @pegs.count(peg => peg.group == group) > 1 }

fn Model.holds(self, item: Garment) -> Bool { @pegs.any(peg => peg.worn == item) }

fn Model.take_down(edit self, item: Garment) {
  for edit peg in @pegs {
    if peg.worn == item { peg.worn = none }
  }
}

fn Model.spend(edit self, pulls: Int) {
  if pulls > @pulls { fail Refusal.too_few_pulls(@pulls) }
  @pulls -= pulls
}

// A tie goes to the garment that's listed first, and to the hanger on the left.
fn Model.hang_laundry(edit self) {
  for is_choosy in [true, false] {
    for item in Garment.all.sorted_by(item => -(item.stiffness + item.hook)) {
      if item.arrives > @week or @holds(item) or @aside.has(item) { continue }
      free = @pegs
        .filter(
          peg => peg.worn is none and not peg.hanger.has_ribbon and not @is_tangled(peg.group)
        )
        .filter(peg => not is_choosy or item.flaw_in(peg.hanger.shape) is none)
        .sorted_by(peg => -(peg.hanger.shape.stiffness + peg.hanger.shape.hook))
      for edit peg in @pegs {
        if free.first() == peg { peg.worn = item }
      }
    }
  }
}

// Counts down the scale. Each hanger that's reached goes next, with all that it's tangled in.
fn Model.sort(edit self, measure: Measure) {
  var order = List<Size>()
  for value in reverse 1..=50 {
    for peg in @pegs {
      is_reached = match measure {
        :width => peg.hanger.shape.width == value
        :stiffness => peg.hanger.shape.stiffness == value
        :hook => peg.hanger.shape.hook == value
      }

      if is_reached { order.push_unique(peg.group) }
    }
  }

  @pegs = order.flat_map(group => @pegs.filter(peg => peg.group == group))
}

// The terms are written out again here, apart from the game's own table.
fn Model.trade(edit self, name: Str, customer: Customer) {
  offered = @peg_of(name)
  (weeks, founder, least, sent) = match customer {
    :school => ([2, 3, 4, 5], 0, 8, Shape { width: 42, stiffness: 16, hook: 5 })
    :hotel => ([5, 6, 7, 8], 1, 10, Shape { width: 42, stiffness: 5, hook: 16 })
    :theater => ([8, 9, 10, 11], 2, 12, Shape { width: 47, stiffness: 17, hook: 13 })
    :museum => ([11, 12, 13, 14], 3, 14, Shape { width: 37, stiffness: 14, hook: 17 })
  }

  if @filled.has(customer) or not weeks.has(@week) { fail Refusal.no_open_order(customer) }
  build = offered.hanger.shape
  gap = build.width - @founders[founder].width
  if gap > 1 { fail Refusal.unfit(offered.hanger, :too_wide, customer) }
  if gap < -1 { fail Refusal.unfit(offered.hanger, :too_narrow, customer) }
  if build.stiffness < least { fail Refusal.unfit(offered.hanger, :too_limp, customer) }
  if build.hook < least { fail Refusal.unfit(offered.hanger, :hook_too_open, customer) }
  @spend(1)
  @filled.add(customer)

  at = @pegs.find_where(peg => peg.group == offered.group) else panic("it's on the rail")
  taken = @pegs.filter(peg => peg.group == offered.group).map(peg => "{peg.hanger.name()}")
  @pegs.retain(peg => peg.group != offered.group)
  var newcomer = Hanger { number: @next_name, shape: sent }
  while taken.has(newcomer.name())
      or @pegs.any(peg => peg.hanger.number % 26 == newcomer.number % 26) {
    newcomer.number += 1
  }

  @pegs.insert(at, Peg { hanger: newcomer, group: newcomer.number, worn: none })
  @next_name = newcomer.number + 1
}

fn Model.perform(edit self, chore: Chore) {
  match chore {
    :hang_laundry => @hang_laundry()
    :hang(item, name) => {
      group = @group_of(name)
      if item.arrives > @week { fail Refusal.not_owned_yet(item) }
      if @is_tangled(group) { fail Refusal.tangled }
      @take_down(item)
      @aside.retain(other => other != item)
      for edit peg in @pegs {
        if peg.group == group { peg.worn = item }
      }
    }
    :unhang(item) => {
      if item.arrives > @week { fail Refusal.too_early_to_unhang(item) }
      @take_down(item)
      @aside.add(item)
    }
    :keep(names) | :release(names) => {
      groups = @groups_of(names)
      for edit peg in @pegs {
        if not groups.has(peg.group) { continue }
        peg.hanger.has_ribbon = chore is :keep(_)
        if chore is :keep(_) { peg.worn = none }
      }
    }
    :move(names, side, name) => {
      groups = @groups_of(names)
      anchor = @group_of(name)
      if groups.has(anchor) { fail Refusal.beside_itself }
      var order = List<Size>()
      for group in Set.of(@pegs.map(peg => peg.group)) {
        if group == anchor and side is :before { order.extend(groups) }
        if not groups.has(group) { order.push(group) }
        if group == anchor and side is :after { order.extend(groups) }
      }

      @pegs = order.flat_map(group => @pegs.filter(peg => peg.group == group))
    }
    :sort(measure) => @sort(measure)
    :give(names) => {
      groups = @groups_of(names)
      @spend(groups.size)
      @pegs.retain(peg => not groups.has(peg.group))
    }
    :untangle(name) => {
      group = @group_of(name)
      if not @is_tangled(group) { fail Refusal.not_tangled }
      @spend(1)
      for edit peg in @pegs {
        if peg.group == group { peg.group = peg.hanger.number }
      }
    }
    :trade(name, customer) => @trade(name, customer)
  }
}

// This is a hanger's whole name, or any letter.
fn random_name(state: Game, edit rng: Rng) -> Text {
  herd = state.rail.hangers()
  if rng.below(2) == 0 and rng.choice(herd) is some(member) { return member.name().lower_ascii() }
  "{Char('a' + u8(rng.below(26)))}"
}

fn random_chore(state: Game, edit rng: Rng) -> Chore {
  name = random_name(state, edit rng)
  names = List.filled_by(1 + rng.below(4), _ => random_name(state, edit rng))
  item = Garment.all[rng.below(Garment.all.size)]
  match rng.below(17) {
    0 => :hang_laundry
    1 => :unhang(item)
    2 => :keep(names)
    3 => :release(names)
    4 => :move(names, :before, name)
    5 => :move(names, :after, name)
    6 => :give(names)
    7 | 8 => :untangle(name)
    9..=12 => :trade(name, Customer.all[rng.below(Customer.all.size)])
    13 => :sort(Measure.all[rng.below(Measure.all.size)])
    else => :hang(item, name)
  }
}

fn refusal_of(attempt: fn() fails Refusal) -> Refusal? {
  attempt() catch refusal { return refusal }
  none
}

test "each chore has the model's effect, or is refused for its reason" (
  seed: Int,
  chore_seed: Int,
) {
  var state = each(Game.new(seed), game.well_bred(seed)), rng = random.new(chore_seed)
  while not state.is_over() {
    var model = model_of(state)
    for _ in 0..16 {
      chore = random_chore(state, edit rng)
      expect refusal_of(() => state.perform(chore)) == refusal_of(() => model.perform(chore))
      expect model_of(state) == model
    }

    state.end_week()
    expect state.set_aside.is_empty()
  }
}
