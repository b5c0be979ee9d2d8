// No new upload, item, dish or source may have a name that differs from a saved one's only in case.
// Each of those routes asks `find_saved` before it saves, and words its own refusal.
//
// No index can enforce that. The database's `lower` depends on its locale, and takes no account of
// letters that share a capital, such as σ and ς. And pairs that an earlier build saved have to
// stay. So it's the serializable transaction that keeps two new names from both passing at once.
import sql
import unicode
import server/db { Tx }

// Turkish has its own capital for i.
fn in_each_case(name: Str) -> [Text; 3] {
  [unicode.upper(name), unicode.upper(name.replace("i", "İ")), unicode.lower_simple(name)]
}

fn alike(name: Str, saved: [Text]) -> List<Text> {
  own = in_each_case(name)
  saved.filter(other => {
    its = in_each_case(other)
    own[0] == its[0] or own[1] == its[1] or own[2] == its[2]
  })
}

// Returns this very name if it's saved, and otherwise a saved one that differs from it only in
// case, by the database's rules or by Unicode's. `candidates` has all of the rows' names, or at
// least those that have the same `key`.
pub fn find_saved<T: sql.Named>(
  edit tx: Tx,
  rows: sql.Rows<T>,
  name: Text,
  candidates: [Text],
) -> Text? {
  found = tx.all<Text>("select name from {rows} where lower(name) = lower({name}) order by name")
    + alike(name, candidates)
  if found.has(name) { name } else { found.first() }
}

// Names that are alike have the same key, so an index can find them. So do a few others, such as
// kır and KİR. Keys are saved, so a change here needs a migration that clears them.
pub fn key(name: Str) -> Text { unicode.upper(unicode.lower_simple(name)) }
