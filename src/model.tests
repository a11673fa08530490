// Compares the chores with a plain model of them, in which the rail is one flat row of hangers.
import random { Rng }
import ./game { Chore, Game, Refusal }
import ./garment { Garment }
import ./hanger { Hanger }

// Hangers that are tangled together share a group, which is the number of the first of them.
data Peg { hanger: Hanger, group: Size, worn: Garment? }
data Model { pegs: List<Peg>, pulls: Int, week: Int, aside: Set<Garment> }

fn model_of(state: Game) -> Model {
  var pegs = List<Peg>()
  for place in state.rail.places {
    for member in place.hangers() {
      pegs.push(Peg { hanger: member, group: place.hangers()[0].number, worn: place.garment() })
    }
  }

  Model { pegs, pulls: state.pulls_left, week: state.week(), aside: Set.of(state.set_aside) }
}

fn Model.group_of(self, word: Str) -> Size {
  for peg in @pegs {
    name = peg.hanger.name().lower_ascii()
    if word == name or word == name[..1] { return peg.group }
  }

  fail Refusal.no_such_hanger(word)
}

fn Model.groups_of(self, words: [Text]) -> List<Size> {
  Set.of(words.map(word => @group_of(word))).keys()
}

fn Model.is_tangled(self, group: Size) -> Bool { @pegs.count(peg => peg.group == group) > 1 }

fn Model.holds(self, item: Garment) -> Bool { @pegs.any(peg => peg.worn == item) }

fn Model.take_down(edit self, item: Garment) {
  for edit peg in @pegs {
    if peg.worn == item { peg.worn = none }
  }
}

fn Model.spend(edit self, pulls: Int) {
  if pulls > @pulls { fail Refusal.too_few_pulls(@pulls) }
  @pulls -= pulls
}

// A tie goes to the garment that's listed first, and to the hanger on the left.
fn Model.hang_laundry(edit self) {
  for is_choosy in [true, false] {
    for item in Garment.all.sorted_by(item => -(item.stiffness + item.hook)) {
      if item.arrives > @week or @holds(item) or @aside.has(item) { continue }
      free = @pegs
        .filter(
          peg => peg.worn is none and not peg.hanger.has_ribbon and not @is_tangled(peg.group)
        )
        .filter(peg => not is_choosy or item.flaw_in(peg.hanger.shape) is none)
        .sorted_by(peg => -(peg.hanger.shape.stiffness + peg.hanger.shape.hook))
      for edit peg in @pegs {
        if free.first() == peg { peg.worn = item }
      }
    }
  }
}

fn Model.perform(edit self, chore: Chore) {
  match chore {
    :hang_laundry => @hang_laundry()
    :hang(item, name) => {
      group = @group_of(name)
      if item.arrives > @week { fail Refusal.not_owned_yet(item) }
      if @is_tangled(group) { fail Refusal.tangled }
      @take_down(item)
      @aside.retain(other => other != item)
      for edit peg in @pegs {
        if peg.group == group { peg.worn = item }
      }
    }
    :unhang(item) => {
      if item.arrives > @week { fail Refusal.not_hanging(item) }
      @take_down(item)
      @aside.add(item)
    }
    :keep(names) | :release(names) => {
      groups = @groups_of(names)
      for edit peg in @pegs {
        if not groups.has(peg.group) { continue }
        peg.hanger.has_ribbon = chore is :keep(_)
        if chore is :keep(_) { peg.worn = none }
      }
    }
    :move(names, side, name) => {
      groups = @groups_of(names)
      anchor = @group_of(name)
      if groups.has(anchor) { fail Refusal.beside_itself }
      var order = List<Size>()
      for group in Set.of(@pegs.map(peg => peg.group)) {
        if group == anchor and side is :before { order.extend(groups) }
        if not groups.has(group) { order.push(group) }
        if group == anchor and side is :after { order.extend(groups) }
      }

      @pegs = order.flat_map(group => @pegs.filter(peg => peg.group == group))
    }
    :give(names) => {
      groups = @groups_of(names)
      @spend(groups.size)
      @pegs.retain(peg => not groups.has(peg.group))
    }
    :untangle(name) => {
      group = @group_of(name)
      if not @is_tangled(group) { fail Refusal.not_tangled }
      @spend(1)
      for edit peg in @pegs {
        if peg.group == group { peg.group = peg.hanger.number }
      }
    }
  }
}

// This is a hanger's whole name, or any letter.
fn random_name(state: Game, edit rng: Rng) -> Text {
  herd = state.rail.hangers()
  if rng.below(2) == 0 and rng.choice(herd) is some(member) { return member.name().lower_ascii() }
  "{Char('a' + u8(rng.below(26)))}"
}

fn random_chore(state: Game, edit rng: Rng) -> Chore {
  name = random_name(state, edit rng)
  names = List.filled_by(1 + rng.below(4), _ => random_name(state, edit rng))
  item = Garment.all[rng.below(Garment.all.size)]
  match rng.below(12) {
    0 => :hang_laundry
    1 => :unhang(item)
    2 => :keep(names)
    3 => :release(names)
    4 => :move(names, :before, name)
    5 => :move(names, :after, name)
    6 => :give(names)
    7 | 8 => :untangle(name)
    else => :hang(item, name)
  }
}

fn refusal_of(attempt: fn() fails Refusal) -> Refusal? {
  attempt() catch refusal { return refusal }
  none
}

test "each chore has the model's effect, or is refused for its reason" (
  seed: Int,
  chore_seed: Int,
) {
  var state = Game.new(seed), rng = random.new(chore_seed)
  while not state.is_over() {
    var model = model_of(state)
    for _ in 0..12 {
      chore = random_chore(state, edit rng)
      expect refusal_of(() => state.perform(chore)) == refusal_of(() => model.perform(chore))
      expect model_of(state) == model
    }

    state.end_week()
    expect state.set_aside.is_empty()
  }
}
