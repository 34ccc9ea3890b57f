test "a trace's rough percentage reaches its second significant digit" {
  (end, text) = each<(Share, Text)>(
    ("1/3000000", "1/3000000 (about 0.000033%)"),
    ("21/22534", "21/22534 (about 0.093%)"),
    ("1/1001", "1/1001 (about 0.100%)"),
    ("1/999", "1/999 (about 0.10%)"),
    ("1/3", "1/3 (about 33.33%)"),
    ("0%", "0%"),
    ("0.0001%", "0.0001%"),
  )
  expect range_text(end, "50%", includes_end: true) == "from {text} up to 50%"
}

// Past 5,000 places, even a share with a finite decimal prints as a quotient.
type Zeros = Int where 0 <= it <= 6000

test "a rough percentage has the places that it needs, and is never zero" (
  part: u16,
  rest: u16,
  zeros: Zeros,
) {
  bottom = Nat.from_u64(u64(part) + rest + 1).mul(Nat.from_u64(10).pow(each(zeros % 8, zeros)))
  bound = share.of_whole(Nat.from_u64(u64(part) + 1), bottom)
  if "{bound}".ends_with("%") {
    expect readable(bound) == "{bound}"
    return
  }

  (exact, about) = readable(bound).cut_text(" (about ")
  rough = (about else panic("it's a quotient")).trim_suffix("%)")
  expect exact == "{bound}" and rough.bytes.any(digit => digit is '1'..='9')

  // The last place is the second significant digit's, or is the second and comes after that.
  places = rough.size - rough.find_or_end('.') - 1
  digits =
    bound.fraction.mul(fraction.in_lowest_terms(Nat.from_u64(10).pow(places + 2), Nat.from_u64(1)))
  expect places >= 2 and digits.compare("10") >= 0 and (places == 2 or digits.compare("100") < 0)
  expect "{rough}%" == bound.to_percent(places, :half_up)
}
