fn delivery(grower: Str, fruit: Grams, oil: PartsPerMillion) -> Delivery {
  Delivery { grower, spelling: grower, fruit, oil }
}

fn grams_by_grower(tank: Grams, deliveries: [Delivery]) -> Text {
  divide(tank, deliveries).shares
    .map(share => "{share.basis.grower}={share.grams()}")
    .sorted()
    .join(" ")
}

test "richer fruit earns more oil" {
  expect grams_by_grower(900, [delivery("a", 5000, 100_000), delivery("b", 5000, 200_000)])
    == "a=300 b=600"
}

test "a grower's claims are combined before any rounding" {
  // Line by line, b's 0.4 of a gram would beat each of a's 0.3.
  deliveries = [delivery("a", 3, 1), delivery("b", 4, 1), delivery("a", 3, 1)]
  expect grams_by_grower(1, deliveries) == "a=1 b=0"
}

test "with no claims there's no proportion to divide by" {
  expect divide(10, []) fails :no_oil_found
  expect divide(10, [delivery("a", 5000, 0), delivery("b", 0, 200_000)]) fails :no_oil_found
}

test "the largest pressing is divided, and one more gram of fruit is refused" {
  most = [delivery("a", max_grams - 1, 1_000_000), delivery("b", 1, 1_000_000)]
  expect grams_by_grower(max_grams, most) == "a=8999999999999 b=1"
  expect divide(max_grams, [most[0], delivery("b", 2, 1)]) fails :too_much_fruit
}
