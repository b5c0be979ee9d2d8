// When each source's sales are due, and which of those times no upload covers.
import json { Json }
import sql { Row }

// Where sales come from, such as the till. They're due from just after `from`, up to and including
// `until`.
pub data Source { name: Text, from: Moment, until: Moment? = none }
pub Source is Json

pub Source is Row {
  from as "due_from"
  until as "due_until"
}

pub fn Source.is_due(self, at: Moment) -> Bool { @from < at <= (@until else at) }

// Some of a source's time: from just after `from`, up to and including `to`.
pub data Stretch { source: Text, from: Moment, to: Moment } where from < to
pub Stretch is Json

pub Stretch is Row {
  from as "covers_from"
  to as "covers_to"
}

pub fn Stretch.has(self, at: Moment) -> Bool { @from < at <= @to }

pub fn Stretch.overlaps(self, from: Moment, to: Moment) -> Bool { max(@from, from) < min(@to, to) }

pub fn Stretch.is_inside(self, source: Source) -> Bool {
  source.from <= @from and source.is_due(@to)
}

// The sources, and the stretches that their uploads cover, in any order.
pub data Coverage { sources: List<Source> = [], uploaded: List<Stretch> = [] }

// The source's sales are due at that moment, and none of its uploads covers it.
pub spec fn Coverage.lacks(self, source: Source, at: Moment) -> Bool {
  source.from < at
    and (if source.until is some(last) { at <= last })
    and every upload in @uploaded {
      not (upload.source == source.name and upload.from < at <= upload.to)
    }
}

pub spec fn Coverage.lacks_any(self, from: Moment, to: Moment) -> Bool {
  any at: Moment {
    from < at <= to and any source in @sources { @lacks(source, at) }
  }
}

// The source lacks all of the stretch, which can't be made longer between these times.
pub spec fn Coverage.is_longest(
  self,
  source: Source,
  stretch: Stretch,
  from: Moment,
  to: Moment,
) -> Bool {
  stretch.source == source.name
    and from <= stretch.from
    and stretch.to <= to
    and (every at: Moment {
      if stretch.from < at <= stretch.to { @lacks(source, at) }
    })
    and (stretch.from == from or not @lacks(source, stretch.from))
    and (stretch.to == to or not @lacks(source, stretch.to + 1us))
}

pub spec fn lists(stretches: [Stretch], source: Text, at: Moment) -> Bool {
  any stretch in stretches { stretch.source == source and stretch.from < at <= stretch.to }
}

fn Coverage.missing_from(self, source: Source, from: Moment, to: Moment) -> List<Stretch> {
  claim every stretch in result { @is_longest(source, stretch, from, to) }
  claim every at: Moment {
    if from < at <= to and @lacks(source, at) { lists(result, source.name, at) }
  }

  end = min(to, source.until else to)
  var found = List<Stretch>(), reached = max(from, source.from)
  own = @uploaded.filter(one => one.source == source.name).sorted_by(one => one.from)

  for done, upload in own {
    invariant reached >= from and reached >= source.from
    invariant every one in own[..done] { one.to <= reached }
    invariant reached == from or not @lacks(source, reached)
    invariant every at: Moment {
      if from < at <= min(reached, to) and @lacks(source, at) { lists(found, source.name, at) }
    }

    stop = min(upload.from, end)
    if reached < stop {
      found.push(Stretch { source: source.name, from: reached, to: stop })
    }

    reached = max(reached, upload.to)
  }

  if reached < end {
    found.push(Stretch { source: source.name, from: reached, to: end })
  }

  found
}

// Each longest stretch between these times for which a source's sales are due and not uploaded.
pub fn Coverage.missing(self, from: Moment, to: Moment) -> List<Stretch> {
  claim every stretch in result {
    any source in @sources { @is_longest(source, stretch, from, to) }
  }

  // No moment that's missing goes unmentioned.
  claim every source in @sources {
    every at: Moment {
      if from < at <= to and @lacks(source, at) { lists(result, source.name, at) }
    }
  }

  claim every i in 1..result.size {
    result[i - 1].from < result[i].from
      or (result[i - 1].from == result[i].from and result[i - 1].source <= result[i].source)
  }

  var found = List<Stretch>()
  for source in @sources { found.append(@missing_from(source, from, to)) }

  found.sort_by(stretch => (stretch.from, stretch.source[..]))
  found
}

// What's missing between two times says whether any period between them lacks sales.
pub proof fn lacks_what_overlaps(
  coverage: Coverage,
  first: Moment,
  last: Moment,
  missing: [Stretch],
  from: Moment,
  to: Moment,
) {
  require first <= from and to <= last
  require every stretch in missing {
    any source in coverage.sources { coverage.is_longest(source, stretch, first, last) }
  }

  require every source in coverage.sources {
    every at: Moment {
      if first < at <= last and coverage.lacks(source, at) { lists(missing, source.name, at) }
    }
  }

  claim missing.any(stretch => stretch.overlaps(from, to)) == coverage.lacks_any(from, to)
}
