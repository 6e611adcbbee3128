import ./acts { Index }

test "a seed decides the laws" {
  expect body_of_law(5, seed: 1) == body_of_law(5, seed: 1)
  expect body_of_law(5, seed: 1) != body_of_law(5, seed: 2)
}

test "no act mentions a thing before its time" {
  first = Index.new(body_of_law(40)).earliest_use("aircraft")
  expect first is some(hit) and hit.year >= 1920
}
