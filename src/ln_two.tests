import ./helpers { encloses, holds_decimal, sure_places }

test "ln 2 holds the published digits" {
  places = each(0..200)
  expect holds_decimal(
    compute(places),
    "0.693147180559945309417232121458176568075500134360255254120680009493393621969",
  )
  expect sure_places(compute(places)) >= places - 3
}

test "its series allows for the rest, if it stops early" {
  expect encloses(from_terms(each(1..40), 200), compute(300))
}
