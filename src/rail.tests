import ./sketch { rail_of, sketch_of }

test "a garment hangs in one place, and a hanger holds one garment" {
  var rail = rail_of("A:tee B:shirt C")
  rail.hang(:tee, 2)
  expect sketch_of(rail) == "A B:shirt C:tee"
  rail.hang(:tee, 1)
  expect sketch_of(rail) == "A B:tee C"
  expect rail.holds(:tee) and not rail.holds(:shirt)
  rail.unhang(:tee)
  expect sketch_of(rail) == "A B C"
}

test "pulling any hanger of a clump brings out that clump, and not the one beside it" {
  var rail = rail_of("A BCD EF G")
  rail.pull([each("b", "c", "Dennis")])
  expect sketch_of(rail) == "A EF G"
}

test "an untangled clump stays where it was" {
  var rail = rail_of("A BCD EF")
  rail.untangle(1)
  expect sketch_of(rail) == "A B C D EF"
}

test "a full rail has a new name for an exchange, whatever the clump and the next name are" {
  alphabet = "ABCDEFGHIJKLMNOPQRSTUVWXYZ"
  size = each(1..=26)
  full = rail_of("{alphabet[..size]} {alphabet[size..]}")
  for next in 26..26 + 78 {
    var rail = copy full, register = Register { next }
    rail.exchange(0, sketch.sturdy, edit register)
    newcomer = rail.hangers()[0]
    expect full.hangers().all(member => member.name() != newcomer.name())
    expect alphabet[..size].contains(newcomer.initial())
    expect register.next == newcomer.number + 1
  }
}

fn moved(from: Size, side: Side, anchor: Size) -> Text {
  var rail = rail_of("A:tee BC D E")
  rail.move(from, side, anchor)
  sketch_of(rail)
}

test "a hanger moves either way, with its garment or its clump" {
  expect moved(0, :after, 3) == "BC D E A:tee"
  expect moved(1, :before, 3) == "A:tee D BC E"
  expect moved(3, :before, 0) == "E A:tee BC D"
  expect moved(3, :after, 1) == "A:tee BC E D"
}

// The widths are Agnes's, Boris's and so on.
fn sorted_by_width(drawing: Str, widths: [shape.Width]) -> Text {
  var rail = rail_of(drawing)
  for edit place in rail.places {
    match edit place {
      :bare(only) | :dressed(only, _) => only.shape.width = widths[only.number]
      :clump(members) => for edit member in members { member.shape.width = widths[member.number] }
    }
  }

  rail.sort(:width)
  sketch_of(rail)
}

test "a clump is sorted as one by its greatest hanger, and keeps its own order" {
  expect sorted_by_width("A BCD E:tee F", [44, 30, 45, 31, 46, 35]) == "E:tee BCD A F"
}

test "clumps and hangers that tie stay in their order" {
  drawing = each("AB C DE", "DE C AB", "C DE AB")
  expect sorted_by_width(drawing, [30, 42, 42, 42, 41]) == drawing
}
