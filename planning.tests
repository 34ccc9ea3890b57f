// The search's time goes by the length of these numbers.
test "a plan's search gets the same numbers from any amount of a stock, however it was come by" (
  masses: List<(Part, u16)>,
  history: List<Handling>,
  components: List<Part>,
  leaving_out: List<Part>,
) {
  targets = [Target<Part>.exactly(components, "10%")]
  var fresh = from_grams(masses), bin = copy fresh
  for handling in history {
    handle(edit bin, handling)
    if handling is :two_pours(_, _) { fresh = Mixture.of(bin.masses()) }
    if bin.is_empty() { return }
    expect problem_for("1", [Stock(bin)], targets, leaving_out)
      == problem_for("1", [Stock(fresh)], targets, leaving_out)
  }
}
