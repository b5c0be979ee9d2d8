// When two names differ only in case. The database's own `lower` depends on its locale, and takes
// no account of letters that share a capital, such as σ and ς.
import unicode

// Turkish has its own capital for i.
fn in_each_case(name: Str) -> [Text; 3] {
  [unicode.upper(name), unicode.upper(name.replace("i", "İ")), unicode.lower_simple(name)]
}

// Those of the saved names that are this one in some case, including the very same.
pub fn alike(name: Str, saved: [Text]) -> List<Text> {
  own = in_each_case(name)
  saved.filter(other => {
    its = in_each_case(other)
    own[0] == its[0] or own[1] == its[1] or own[2] == its[2]
  })
}

// Names that are alike have the same key, so an index can find them. So do a few others, such as
// kır and KİR. Keys are saved, so a change here needs a migration that clears them.
pub fn key(name: Str) -> Text { unicode.upper(unicode.lower_simple(name)) }
