// The search's time goes by the length of these numbers.
test "a plan's search gets the same numbers from any amount of a stock, however it was come by" (
  masses: List<(Part, u16)>,
  history: List<Handling>,
  components: List<Part>,
  leaving_out: List<Part>,
) {
  fresh = mix(masses.map(((part, grams)) => (part, Fraction(grams, 1000))))
  targets = [Target<Part>.exactly(components, "10%")]
  expected = problem_for("1", [Stock(fresh)], targets, leaving_out)
  var bin = copy fresh
  for handling in history {
    bin.handle(handling)
    if bin.is_empty() { return }
    expect problem_for("1", [Stock(bin)], targets, leaving_out) == expected
  }
}
