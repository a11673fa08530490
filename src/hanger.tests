const plain = Shape { width: 40, stiffness: 5, hook: 5 }

test "the names go through the alphabet in order, for ever" {
  for number in 0..200 {
    expect Hanger { number, shape: plain }.name()[0] == 'A' + u8(number % 26)
  }
}

test "a hanger answers to its name or its initial, in either case" {
  agnes = Hanger { number: 0, shape: plain }
  expect agnes.answers_to(each("a", "A", "agnes", "AGNES"))
  expect not agnes.answers_to(each("", "b", "ag", "arthur"))
}

test "a young hanger gets the next name whose initial is free" {
  herd = List.filled_by(25, number => Hanger { number, shape: plain })
  var register = Register { next: 26 }
  expect register.christen(plain, herd[..2]).name() == "Cecil"
  expect register.christen(plain, []).name() == "Doris"
  expect register.christen(plain, herd).name() == "Zelda"
}
