type Hour = Int where 0 <= it <= 12
type Channel = till | app

fn hour(n: Int) -> Moment { Moment.epoch() + 1h * n }

// Goes hour by hour, and joins each that's missing to the one before it.
fn by_the_hour(coverage: Coverage, first: Int, last: Int) -> List<Stretch> {
  var found = List<Stretch>()
  for n in first..last {
    (from, to) = (hour(n), hour(n + 1))
    for source in coverage.sources.sorted_by(one => one.name) {
      if from < source.from or to > (source.until else to) { continue }
      uploaded = coverage.uploaded.filter(one => one.source == source.name)
      if uploaded.any(one => one.from <= from and to <= one.to) { continue }

      match found.find_where(one => one.source == source.name and one.to == from) {
        some(at) => found[at] = Stretch { source: source.name, from: found[at].from, to }
        none => found.push(Stretch { source: source.name, from, to })
      }
    }
  }

  found
}

type Length = Int where 1 <= it <= 4

test "the missing stretches are those found by going hour by hour" (
  spans: [(Hour, Hour?); 2],
  uploads: List<(Channel, Hour, Length)>,
  first: Hour,
  last: Hour,
) {
  sources = Channel.all.map(channel => {
    (from, until) = spans[Int(channel)]
    Source { name: channel.name, from: hour(from), until: until.map(n => hour(n)) }
  })

  uploaded = uploads.map(((channel, from, length)) => {
    Stretch { source: channel.name, from: hour(from), to: hour(from + length) }
  })

  coverage = Coverage { sources, uploaded }
  expect coverage.missing(hour(first), hour(last)) == by_the_hour(coverage, first, last)
}

test "a microsecond between two uploads is missing" {
  coverage = Coverage {
    sources: [Source { name: "till", from: hour(0) }],
    uploaded: [
      Stretch { source: "till", from: hour(1) + 1us, to: hour(2) },
      Stretch { source: "till", from: hour(0), to: hour(1) },
    ],
  }

  expect coverage.missing(hour(0), hour(2))
    == [Stretch { source: "till", from: hour(1), to: hour(1) + 1us }]
}
