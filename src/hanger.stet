// Hangers and their names. No two on the rail share an initial, so one letter picks one out.
import ./shape { Shape }

pub const alphabet_size = 26

// These go through the alphabet three times.
const roll_call = """
  Agnes Boris Clara Dennis Edith Fergus Gladys Horace Ida Jasper Kitty Lionel Mabel
  Norris Olive Percy Queenie Rufus Sybil Trevor Una Vernon Wilma Xavier Yvonne Zeke
  Arthur Beryl Cecil Doris Ernest Flora Gus Hilda Ivor Joyce Keith Lottie Monty
  Nell Otto Pearl Quentin Ruby Stanley Tess Ulric Vera Walter Xena Yorick Zelda
  Ada Basil Cora Dudley Enid Felix Greta Hugo Iris Jethro Kay Lester Maud
  Nigel Opal Pip Quilla Ralph Sadie Toby Ursula Victor Winnie Xerxes Yolanda Zeno
  """

const names: List<Text> = roll_call.words().map(name => "{name}")

// `number` says which name it has. The player ties a ribbon on a hanger to keep it for breeding.
pub data Hanger { number: Size, shape: Shape, has_ribbon: Bool = false }

// What stays the same all through a hanger's life: its name and its shape.
pub spec fn Hanger.identity(self) -> Hanger { Hanger { number: @number, shape: @shape } }

pub fn Hanger.name(self) -> Str { names[@number % names.size] }

pub fn Hanger.initial(self) -> Str { @name()[..1] }

pub fn Hanger.answers_to(self, word: Str) -> Bool {
  word.equals_no_case_ascii(@name()) or word.equals_no_case_ascii(@initial())
}

// Hands out names in alphabetical order, so that an initial rests before it's used again.
pub data Register { next: Size = 0 }

pub fn Register.christen(edit self, shape: Shape, herd: [Hanger]) -> Hanger {
  claim result.shape == shape

  for number in @next..@next + alphabet_size {
    young = Hanger { number, shape }
    if herd.all(other => other.initial() != young.initial()) {
      @next = number + 1
      return young
    }
  }

  panic("the rail holds no more hangers than there are letters")
}
