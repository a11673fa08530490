test "each chore is read, in any case and with any spacing" {
  expect parse("hang") == :chore(:hang_laundry)
  expect parse(each("hang shirt on b", " HANG  Shirt\tB ")) == :chore(:hang(:shirt, "b"))
  expect parse("unhang kilt") == :chore(:unhang(:kilt))
  expect parse("keep a, Boris") == :chore(:keep(["a", "boris"]))
  expect parse("release a") == :chore(:release(["a"]))
  expect parse("move a b before c") == :chore(:move(["a", "b"], :before, "c"))
  expect parse("move a after c") == :chore(:move(["a"], :after, "c"))
  expect parse("sort width") == :chore(:sort(:width))
  expect parse(each("sort stiffness", "SORT Stiff")) == :chore(:sort(:stiffness))
  expect parse("Sort HOOK") == :chore(:sort(:hook))
  expect parse("give a b") == :chore(:give(["a", "b"]))
  expect parse("untangle a") == :chore(:untangle("a"))
  expect parse("trade Edith with School") == :chore(:trade("edith", :school))
}

test "the other commands are a single word" {
  expect ["close", "look", "clothes", "orders", "drift", "rules", "help", "quit"].map(
    line => parse(line)
  ) == [:close, :look, :clothes, :orders, :drift, :rules, :help, :quit]
}

test "a line that isn't a command says what's wrong with it" {
  expect parse(" ") fails :blank
  expect parse("iron shirt") fails :unknown_verb
  expect parse("hang sock on a") fails :unknown_garment("sock")
  expect parse(each("hang shirt", "hang shirt on")) fails :misused(:hang)
  expect parse(each("move a b", "move after b", "move a under b")) fails :misused(:move)
  expect parse("trade a with zoo") fails :unknown_customer("zoo")
  expect parse(each("trade a zoo", "trade a for school", "trade a with")) fails :misused(:trade)
  expect parse("give") fails :misused(:give)
  expect parse("close 3") fails :misused(:close)
}
