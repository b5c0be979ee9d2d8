// When each source's sales are due, and which of those times no upload covers.
import json { Json }
import sql { Row }

// Where sales come from, such as the till. They're due from just after `from`, up to and including
// `until`.
pub data Source { name: Text, from: Moment, until: Moment? = none }
pub Source is Json

pub Source is Row {
  from as "due_from"
  until as "due_until"
}

pub fn Source.is_due(self, at: Moment) -> Bool { @from < at <= (@until else at) }

// Some of a source's time: from just after `from`, up to and including `to`.
pub data Stretch { source: Text, from: Moment, to: Moment } where from < to

pub fn Stretch.has(self, at: Moment) -> Bool { @from < at <= @to }

pub fn Stretch.is_inside(self, source: Source) -> Bool {
  source.from <= @from and source.is_due(@to)
}
