// With so few values, plans often tie or beat each other.
type Small = Int where 0 <= it <= 5
data Sample { first: Small, second: Small, third: Small, value_cents: u8 }

fn Sample.used(self) -> List<Amount> { [@first, @second / 3, @third / 3] }

test "it finds as much value as a look at every plan does" (samples: List<Sample>) {
  var front = Front.new(), budget = Budget.new(1_000_000_000)
  for number, sample in samples {
    fitting = samples[..number].filter(earlier => is_within(earlier.used(), sample.used()))
    best = front.best_within(sample.used(), edit budget).map(found => samples[found])
    expect best?.value_cents == fitting.map(earlier => earlier.value_cents).max()
    if best is some(found) {
      expect fitting.has(found)
      if found.value_cents >= sample.value_cents { continue }
    }

    front.add(number, sample.used(), sample.value_cents, edit budget)
  }
}

test "a new stair takes the place of all that it beats" {
  var front = Front.new(), budget = Budget.new(1_000)
  for n in 0..5 { front.add(n, [2 * n], 10 * n, edit budget) }
  front.add(5, [1], 30, edit budget)
  expect front.staircases[0].stairs.map(stair => stair.number) == [0, 5, 4]
}
