import ./sketch { rail_of }
import ./typing { keep_founders, reply_to }

const founder = Shape { width: 40, stiffness: 10, hook: 10 }
const oddity = Shape { width: 41, stiffness: 2, hook: 13 }

test "the summary says which way each measure has drifted, and how far" {
  expect summary([founder], [founder, oddity])
    == "The herd of 2 averages width 40.5, stiffness 6.0 and hook 11.5. Since you began, it has "
      + "grown a little wider, much limper and more curled in the hook."
  expect summary([oddity], [founder])
    .ends_with("a little narrower, much stiffer and more open in the hook.")
  expect summary([founder], [founder]).ends_with("it has hardly changed.")
}

test "a week of the chart has the averages, and a bar for the herd's strength" {
  expect chart_row("3", [founder, oddity]) == ["3", "2", "40.5", "6.0", "11.5", "#".repeat(17)]
}

test "an empty wardrobe has no averages" {
  expect summary([founder], []).starts_with("The herd is extinct.")
  expect chart_row("3", []) == ["3", "0"]
}

test "a drift is noticed from a half, and is put more strongly from 1.5 and from 4" {
  expect describe(:width, each(-0.49, 0.0, 0.49)) is none
  expect describe(:width, each(0.5, 1.49)) == "a little wider"
  expect describe(:width, each(1.5, 3.99)) == "wider"
  expect describe(:width, 4.0) == "much wider"
}

test "the chart has a row for the founders, and one for each week's own herd" {
  var state = Game.new(1)
  for drawn in [rail_of("A:tee B:shirt", founder), rail_of("CDE", oddity), rail_of("")] {
    game.replace_rail(edit state, drawn)
    state.end_week()
  }

  expect chart(state).lines() == [
    " Week  Herd  Width  Stiff  Hook  Stiff + hook",
    "start    13   40.8    7.3   6.8  ##############",
    "    1     2   40.0   10.0  10.0  ####################",
    "    2     3   41.0    2.0  13.0  ###############",
    "    3     0",
  ]
}

test "a game whose herd has stiffened by exactly a half says so" {
  var state = Game.new(148126)
  page = reply_to(edit state, "{keep_founders};close;close")
  expect state.founders.size == 13 and state.founders.sum(build => build.stiffness) == 100
  herd = state.history[1].herd
  expect herd.size == 26 and herd.sum(build => build.stiffness) == 213
  expect page.contains("it has grown a little wider and a little stiffer.")
}

// The herd's hooks add up to `total`.
fn herd_with_hooks(size: Size, total: Int) -> List<Shape> {
  List.filled_by(size, at => Shape { ..founder, hook: (total + at) / size })
}

// In a herd of 26, each point of hook moves the average by 1/26.
table trend_of_full_rail(points_gained: Int) -> Str {
  -520..=-104 => "grown much more open in the hook"
  -103..=-39  => "grown more open in the hook"
  -38..=-13   => "grown a little more open in the hook"
  -12..=12    => "hardly changed"
  13..=38     => "grown a little more curled in the hook"
  39..=103    => "grown more curled in the hook"
  else        => "grown much more curled in the hook"
}

test "a drift gets the words for its exact size, whatever average it began from" {
  size = each(13, 26)
  for began in 13..=260 {
    founders = herd_with_hooks(13, began)
    for total in size..=20 * size {
      trend = trend_of_full_rail(total * (26 / size) - 2 * began)
      expect summary(founders, herd_with_hooks(size, total)).ends_with("it has {trend}.")
    }
  }
}
