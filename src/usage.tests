// A liter of sauce holds 2 kg of tomato.
fn tomato() -> List<Holder> {
  [Holder { item: "tomato", share: whole }, Holder { item: "sauce", share: 2 * whole }]
}

fn shelf(raw: Total, sauce: Total) -> Tally { Map.of_pairs([("tomato", raw), ("sauce", sauce)]) }

fn only(item: Str, total: Total) -> Tally { Map.of_pairs([(Text(item), total)]) }

test "tomatoes that are still in the tub aren't used" {
  found = balance(tomato(), shelf(10, 0), Flows {}, shelf(4, 3))
  expect found.closing == 10 and found.used == 0 and found.gap == 0
}

test "tomatoes that were served as sauce are used once" {
  found = balance(tomato(), shelf(10, 0), Flows { sold: only("sauce", 3) }, shelf(4, 0))
  expect found.used == 6 and found.expected == 6 and found.gap == 0
}

test "the gap is what neither sales nor waste account for" {
  flows = Flows {
    delivered: only("tomato", 20),
    sold: shelf(3, 5),
    wasted: only("sauce", 0.5),
    batch_inputs: only("tomato", 7),
    batch_yields: only("sauce", 3),
  }

  expect balance(tomato(), shelf(10, 1), flows, shelf(11, 2)) == Balance {
    opening: 12,
    delivered: 20,
    closing: 15,
    used: 17,
    expected: 13,
    wasted: 1,
    gap: 3,
    rounding: 0,
    batch_excess: 1,
  }
}

test "a sauce that wasn't counted leaves its ingredients unknown" {
  found = balance(tomato(), shelf(10, 0), Flows {}, only("tomato", 4))
  expect found.opening == 10 and found.closing is none and found.used is none and found.gap is none
}

test "missing sales leave the gap unknown, and what was used as it is" {
  flows = Flows { delivered: only("tomato", 20), sold: shelf(3, 5), wasted: only("sauce", 0.5) }
  whole_period = balance(tomato(), shelf(10, 1), flows, shelf(11, 2))
  expect balance(tomato(), shelf(10, 1), Flows { ..flows, lacks_sales: true }, shelf(11, 2))
    == Balance { ..whole_period, expected: none, gap: none, rounding: none }
}

test "thirds that round differently make no gap" {
  thirds = [Holder { item: "sauce", share: whole / 3 }]
  found = balance(thirds, only("sauce", 2), Flows { sold: only("sauce", 1) }, only("sauce", 1))
  expect found.used == 0.334
    and found.expected == 0.333
    and found.gap == 0
    and found.rounding == 0.001
}

test "a total that can't be shown is refused" {
  expect balance(
    tomato(),
    shelf(0, 0),
    Flows { sold: only("sauce", 1_000_000_000_000) },
    shelf(0, 0),
  ) fails TooLarge {}
}
