test "a rewinder gives any of a generator's states, in any order" (counts: List<u8>, seed: Int) {
  var rng = random.new(seed), rewinder = Rewinder(rng)
  numbers = List.filled_by(256, _ => rng.next())
  for count in counts { expect first_number(rewinder.after(count)) == numbers[count] }
}
