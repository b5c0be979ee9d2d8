// When each source's sales are due, and which of those times no upload covers.
import json { Json }
import sql { Row }

// Where sales come from, such as the till. They're due from just after `from`, up to and including
// `until`.
pub data Source { name: Text, from: Moment, until: Moment? = none }
pub Source is Json

pub Source is Row {
  from as "due_from"
  until as "due_until"
}

pub fn Source.is_due(self, at: Moment) -> Bool { @from < at <= (@until else at) }

// Some of a source's time: from just after `from`, up to and including `to`.
pub data Stretch { source: Text, from: Moment, to: Moment } where from < to
pub Stretch is Json

pub Stretch is Row {
  from as "covers_from"
  to as "covers_to"
}

pub fn Stretch.has(self, at: Moment) -> Bool { @from < at <= @to }

pub fn Stretch.overlaps(self, from: Moment, to: Moment) -> Bool { max(@from, from) < min(@to, to) }

pub fn Stretch.is_inside(self, source: Source) -> Bool {
  source.from <= @from and source.is_due(@to)
}

// The sources, and the stretches that their uploads cover, in any order.
pub data Coverage { sources: List<Source> = [], uploaded: List<Stretch> = [] }

// The source's sales are due at that moment, and none of its uploads covers it.
pub spec fn Coverage.lacks(self, source: Source, at: Moment) -> Bool {
  source.from < at
    and (if source.until is some(last) { at <= last })
    and every upload in @uploaded {
      not (upload.source == source.name and upload.from < at <= upload.to)
    }
}

pub spec fn Coverage.lacks_any(self, from: Moment, to: Moment) -> Bool {
  any at: Moment {
    from < at <= to and any source in @sources { @lacks(source, at) }
  }
}

fn Coverage.missing_from(self, source: Source, from: Moment, to: Moment) -> List<Stretch> {
  end = min(to, source.until else to)
  var found = List<Stretch>(), reached = max(from, source.from)
  for upload in @uploaded.filter(one => one.source == source.name).sorted_by(one => one.from) {
    stop = min(upload.from, end)
    if reached < stop {
      found.push(Stretch { source: source.name, from: reached, to: stop })
    }

    reached = max(reached, upload.to)
  }

  if reached < end {
    found.push(Stretch { source: source.name, from: reached, to: end })
  }

  found
}

// Each longest stretch between these times for which a source's sales are due and not uploaded.
pub fn Coverage.missing(self, from: Moment, to: Moment) -> List<Stretch> {
  var found = List<Stretch>()
  for source in @sources { found.append(@missing_from(source, from, to)) }
  found.sort_by(stretch => (stretch.from, stretch.source[..]))
  found
}
