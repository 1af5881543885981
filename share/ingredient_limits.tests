import json

test "the page and the server give the reasons that the types do" {
  (long, many) = (["x".repeat(41)], List.filled(max_ingredients + 1, "egg"))
  expect json.decode<Ingredients>(json.encode(long)) fails e and "{e.reason}" == too_long
  expect json.decode<Ingredients>(json.encode(many)) fails e and "{e.reason}" == too_many
}

test "the longest name fits in the longest list" {
  names = List.filled(max_ingredients, "x".repeat(40))
  expect fitting(names).size == 30 and first_problem(names) is none
}
