fn shirt_on(width: Width, stiffness: Grade, hook: Grade) -> Flaw? {
  Garment.shirt.flaw_in(Shape { width, stiffness, hook })
}

test "a hanger that just meets a garment's needs suits it" {
  expect shirt_on(each(40, 46), 6, 6) is none
}

test "a hanger that misses any need by one doesn't" {
  expect shirt_on(47, 6, 6) == :too_wide
  expect shirt_on(39, 6, 6) == :too_narrow
  expect shirt_on(40, 5, 6) == :too_limp
  expect shirt_on(40, 6, 5) == :hook_too_open
}

test "only knits stretch, and only on a hanger that's too wide" {
  expect Garment.sweater.is_stretched_by(:too_wide)
  expect not Garment.sweater.is_stretched_by(each(:too_narrow, :too_limp, :hook_too_open))
  expect not Garment.shirt.is_stretched_by(:too_wide)
}

test "the width is blamed first, and then the stiffness" {
  expect shirt_on(47, 5, 5) == :too_wide
  expect shirt_on(39, 5, 5) == :too_narrow
  expect shirt_on(40, 5, 5) == :too_limp
}
