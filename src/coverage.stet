// When each source's sales are due, and which of those times no upload covers.
import json { Json }
import sql { Row }

// Where sales come from, such as the till. They're due from just after `from`, up to and including
// `until`.
pub data Source { name: Text, from: Moment, until: Moment? = none }
pub Source is Json

pub Source is Row {
  from as "due_from"
  until as "due_until"
}
