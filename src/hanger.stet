// Hangers and their names. No two on the rail share an initial, so one letter picks one out.
part hanger_lemmas

import ./shape { Shape }

pub const alphabet_size = 26

// These go through the alphabet three times.
const roll_call = """
  Agnes Boris Clara Dennis Edith Fergus Gladys Horace Ida Jasper Kitty Lionel Mabel
  Norris Olive Percy Queenie Rufus Sybil Trevor Una Vernon Wilma Xavier Yvonne Zeke
  Arthur Beryl Cecil Doris Ernest Flora Gus Hilda Ivor Joyce Keith Lottie Monty
  Nell Otto Pearl Quentin Ruby Stanley Tess Ulric Vera Walter Xena Yorick Zelda
  Ada Basil Cora Dudley Enid Felix Greta Hugo Iris Jethro Kay Lester Maud
  Nigel Opal Pip Quilla Ralph Sadie Toby Ursula Victor Winnie Xerxes Yolanda Zeno
  """

const names: List<Text> = roll_call.words().map(name => "{name}")

// `number` says which name it has. The player ties a ribbon on a hanger to keep it for breeding.
pub data Hanger { number: Size, shape: Shape, has_ribbon: Bool = false }

// What stays the same all through a hanger's life: its name and its shape.
pub spec fn Hanger.identity(self) -> Hanger { Hanger { number: @number, shape: @shape } }

// Where its initial comes in the alphabet.
pub spec fn Hanger.letter(self) -> Int { @number % alphabet_size }

pub spec fn count_with_letter(herd: [Hanger], letter: Int) -> Int {
  herd.count(member => member.letter() == letter)
}

pub spec fn has_unique_initials(herd: [Hanger]) -> Bool {
  every letter: Int { count_with_letter(herd, letter) <= 1 }
}

pub fn Hanger.name(self) -> Str {
  claim result.size > 0 and result[0] == 'A' + @letter()

  names[@number % names.size]
}

pub fn Hanger.initial(self) -> Str {
  claim result.size == 1 and result[0] == 'A' + @letter()

  @name()[..1]
}

pub fn Hanger.answers_to(self, word: Str) -> Bool {
  claim if result { word.size > 0 and word[0].lower_ascii() == 'a' + @letter() }

  // The player can always call it by what the game prints, which `command.parse` lowercases.
  claim if word == @name().lower_ascii() or word == @initial().lower_ascii() { result }
  claim if word == @name() or word == @initial() { result }

  word.equals_no_case_ascii(@name()) or word.equals_no_case_ascii(@initial())
}

// Hands out names in alphabetical order, so that an initial rests before it's used again.
pub data Register { next: Size = 0 }

// Gives the next name whose initial is free in `herd`, and that none of `replaced` has.
pub fn Register.christen(
  edit self,
  shape: Shape,
  herd: [Hanger],
  replaced: [Hanger] = [],
) -> Hanger {
  proved require herd.size < alphabet_size and has_unique_initials(replaced)
  claim result.shape == shape and not result.has_ribbon
  claim count_with_letter(herd, result.letter()) == 0
  claim every gone in replaced { gone.name() != result.name() }

  young = @next_free(shape, herd, replaced) else panic("a name is always found")
  @next = young.number + 1
  young
}

// The search gives an optional so that a claim can say that it never comes up empty.
fn Register.next_free(self, shape: Shape, herd: [Hanger], replaced: [Hanger]) -> Hanger? {
  proved require herd.size < alphabet_size and has_unique_initials(replaced)

  // A name is always found.
  claim result is not none

  // If a free initial's name is passed over, the next round of the alphabet has another for it.
  for number in @next..@next + 2 * alphabet_size {
    invariant every tried in @next..number { is_taken(herd, tried) or has_name(replaced, tried) }

    young = Hanger { number, shape }
    is_free = herd.all(other => other.initial() != young.initial())
      and replaced.all(gone => gone.name() != young.name())
    if is_free { return young }
  }

  // No letter had both of its names passed over, so the herd must have taken every one. It's too
  // small for that.
  prove every number in @next..@next + alphabet_size { is_taken(herd, number) } by {
    one_name_of_two_is_free(replaced, number)
  }

  proof every_letter_takes_a_hanger(herd, @next)
  none
}
