// Facts about names and initials, which only proofs use.
part of hanger

// The build works these two out, so that proofs can rely on them.
const is_in_order: Bool = every at, name in names {
  name.size > 0 and name[0] == 'A' + at % alphabet_size
}

const changes_each_round: Bool = every at, name in names {
  name != names[(at + alphabet_size) % names.size]
}

// Whether the initial that goes with this number is in use.
spec fn is_taken(herd: [Hanger], number: Int) -> Bool {
  any member in herd { member.letter() == number % alphabet_size }
}

// Whether the name that goes with this number is in use.
spec fn has_name(herd: [Hanger], number: Int) -> Bool {
  require number >= 0

  any member in herd { member.name() == names[number % names.size] }
}

proof fn one_name_of_two_is_free(herd: [Hanger], number: Int) {
  require has_unique_initials(herd), number >= 0
  claim not has_name(herd, number) or not has_name(herd, number + alphabet_size)

  prove is_in_order and changes_each_round
  prove count_with_letter(herd, number % alphabet_size) <= 1
}

proof fn every_letter_takes_a_hanger(herd: [Hanger], first: Size) {
  require every number in first..first + alphabet_size { is_taken(herd, number) }

  claim herd.size >= alphabet_size

  spec numbers = range_list(first, first + alphabet_size)
  spec letters = herd.map(member => member.letter())
  prove every number in numbers { letters.has(number % alphabet_size) } by {
    prove is_taken(herd, number)
  }

  pigeonhole(numbers, number => number % alphabet_size, letters)
}

pub proof fn letters_limit_the_herd(herd: [Hanger]) {
  require has_unique_initials(herd)
  claim herd.size <= alphabet_size

  count_below(herd, alphabet_size)
}

proof fn count_below(herd: [Hanger], end: Int) {
  require has_unique_initials(herd), end >= 0
  claim herd.count(member => member.letter() < end) <= end

  if end > 0 {
    count_below(herd, end - 1)
    prove herd.count(member => member.letter() < end)
      == herd.count(member => member.letter() < end - 1) + count_with_letter(herd, end - 1)
  }
}
