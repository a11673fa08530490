const founder = Shape { width: 40, stiffness: 10, hook: 10 }
const oddity = Shape { width: 41, stiffness: 2, hook: 13 }

test "the summary says which way each measure has drifted, and how far" {
  expect summary([founder], [founder, oddity])
    == "The herd of 2 averages width 40.5, stiffness 6.0 and hook 11.5. Since you began, it has "
      + "grown a little wider, much limper and more curled in the hook."
  expect summary([oddity], [founder])
    .ends_with("a little narrower, much stiffer and more open in the hook.")
  expect summary([founder], [founder]).ends_with("it has hardly changed.")
}

test "a week of the chart has the averages, and a bar for the herd's strength" {
  expect chart_row("3", [founder, oddity]) == ["3", "2", "40.5", "6.0", "11.5", "#".repeat(17)]
}

test "an empty wardrobe has no averages" {
  expect summary([founder], []).starts_with("The herd is extinct.")
  expect chart_row("3", []) == ["3", "0"]
}
