expect are_distinct([1, 2, 3]) and not are_distinct([1, 2, 1])

test "another version of an offered position wasn't itself offered" {
  (first, second) =
    (Offer { position_id: "low", version: 1 }, Offer { position_id: "low", version: 2 })
  expect is_among(first, [first]) and is_among(none, [first])
  expect not is_among(second, [first])
}
