// The routes for what the kitchen keeps on its shelves.
import error
import json { Json }
import server/db { Tx }
import server/http
import server/verbs { Verbs }
import ./access { Manager }
import ./amounts { Name }

pub fn add_routes(edit router: http.Router<Text>) { router.change("POST /items", add_item) }

// Every quantity of an item is in its one unit, so this is only a label.
type Unit = Text where 1 <= it.char_count() <= 20

data NewItem is Json { name: Name, unit: Unit }

fn add_item(manager: Manager, edit tx: Tx, new: NewItem) -> http.Response {
  added = tx.execute_and_count("""
    insert into {access.editable_items(manager)} (name, unit) values ({new.name}, {new.unit})
    on conflict do nothing
    """)
  if added == 0 {
    fail error.conflict("an item already has that name", code: "name_taken")
  }

  http.empty(201)
}
