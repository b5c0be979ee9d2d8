// The names of uploads, items, dishes and sources.
import keys
import sql
import tasks
import unicode
import server/scenarios { Reply }
import server/test_db
import ./support/api { Covering, Prep, Sale }
import ./support/harness { after_upgrade, hire, owner, with_server }
import ./support/pizzeria { pizzas }
import ./support/replies { created, first_gap, refusal, stored, upload_names }
import ./support/times { june }
import ./support/trattoria { add_menu }

with scenarios
with Keys, keys.KeyChecks = harness.test_keys()

type Named = upload | item | dish | source

// Adds one under this name, or replaces the upload or source. It needs the pizzeria's pizza.
fn Named.save(self, name: Str) -> Reply {
  match self {
    :upload => api.upload(name, [pizzas(june(20), 100)])
    :item => api.add_item(name)
    :dish => api.add_dish(name, [("cheese", 1)])
    :source => api.set_source(name, june(100))
  }
}

table Named.path(self) -> Str {
  :upload => "/sales"
  :item   => "/items"
  :dish   => "/dishes"
  :source => "/sources"
}

fn is_saved(reply: Reply) -> Bool { reply.status() == 201 or reply.status() == 204 }

fn is_taken(reply: Reply) -> Bool {
  reply.status() == 409 and reply.text_at("code") == "name_taken"
}

// ## Spelling

test "a name with a line break is refused, since no path could name it" {
  with_server(() => {
    expect owner().delete("/items/olive%0Aoil").status() == 400
    expect api.add_item("olive\noil").status() == 400
  })
}

// Each ASCII character, alone and beside dots, which a path may give a meaning to.
fn awkward_names() -> List<Text> {
  var found: List<Text> = ["crème fraîche", "豆腐", "%2e%2e", "%00"]
  for code in 0..128 {
    mark = Char(u8(code))
    found.append(["{mark}", "a{mark}.", "..{mark}a"])
  }

  found.filter(name => name == name.trim())
}

test "an item or a dish is added just if its name could be used to remove it" {
  set_time_limit(5m)
  with_server(() => {
    pizzeria.add_pizza()
    for kind in [Named.item, Named.dish] {
      for name in awkward_names() {
        own_path = "{kind.path()}/{name.percent_encode()}"
        is_reachable = owner().delete(own_path).status() == 404
        added = kind.save(name)
        expect added.status() == if is_reachable { 201 } else { 400 }
        if is_reachable { expect owner().delete(own_path).status() == 204 }
      }
    }
  })
}

test "a source can have just the names that an item can" {
  set_time_limit(5m)
  with_server(() => {
    for name in awkward_names() + [" till", "till ", "é".repeat(100), "é".repeat(101)] {
      item = api.add_item(name)
      expect api.set_source(name, june(2)).status() == if item.status() == 400 { 400 } else { 204 }
      if item.status() != 400 {
        expect owner().delete("/sources/{name.percent_encode()}").status() == 204
      }
    }
  })
}

// ## Names that differ only in case

test "a manager adds an item once, however it's capitalized" {
  with_server(() => {
    (mia, cy) = (hire("mia", "manager"), hire("cy", "cook"))
    expect cy.post("/items", `{"name":"tomato","unit":"kg"}`).status() == 403
    expect mia.post("/items", `{"name":"tomato","unit":"kg"}`).status() == 201
    expect mia.post("/items", `{"name":"Tomato","unit":"g"}`).status() == 409
    expect mia.post("/items", `{"name":"tomato ","unit":"g"}`).status() == 400
  })
}

test "a dish's name is taken in another case, until the dish is removed" {
  with_server(() => {
    add_menu()
    expect api.add_dish("Salad", [("tomato", 1)]).status() == 409
    expect owner().delete("/dishes/salad").status() == 204
    created(api.add_dish("Salad", [("tomato", 1)]))
  })
}

test "sales that are sent again under their name in another case don't count twice" {
  with_server(() => {
    pizzeria.open()
    again = api.upload("June-20", [pizzas(june(20), 100)])
    expect first_gap() == "expected 20.000, gap 0.000, cost 0.00"
    expect refusal(again, 409) == "name_taken: june-20"

    stored(api.upload("june-20", [pizzas(june(20), 100)]))
    expect first_gap() == "expected 20.000, gap 0.000, cost 0.00"

    expect owner().delete("/sales/June-20").status() == 404
    expect owner().delete("/sales/june-20").status() == 204
    stored(api.upload("June-20", [pizzas(june(20), 100)]))
  })
}

test "sales that are sent again under their Greek name in capitals don't count twice" {
  with_server(() => {
    pizzeria.open()
    expect owner().delete("/sales/june-20").status() == 204
    stored(api.upload("Ιούνιος-1", [pizzas(june(20), 100)]))
    again = api.upload("ΙΟΎΝΙΟΣ-1", [pizzas(june(20), 100)])
    expect first_gap() == "expected 20.000, gap 0.000, cost 0.00"
    expect refusal(again, 409) == "name_taken: Ιούνιος-1"
    expect upload_names() == ["Ιούνιος-1"]
  })
}

test "a name is taken in Greek, Turkish and German capitals, and not with other accents" {
  kind = each(Named.all)
  with_server(() => {
    pizzeria.add_pizza()
    for (first, second) in [
      ("mayıs-4", "MAYIS-4"),
      ("straße", "STRASSE"),
      ("märz", "MÄRZ"),
      ("nisan", "NİSAN"),
      ("nisan-mayıs", "NİSAN-MAYIS"),
      ("κιμάς", "ΚΙΜΆΣ"),
      ("γύρος", "ΓΎΡΟΣ"),
      ("κήπος", "ΚΉΠΟΣ"),
    ] {
      expect is_saved(kind.save(first)) and is_taken(kind.save(second))
    }

    // The last has an a and then a mark, so it only looks like märz.
    for name in ["pâte", "pâté", "kır", "KİR", "ma\u{308}rz"] { expect is_saved(kind.save(name)) }
  })
}

// Between them, these names have every character that the conversion changes.
fn names_changed_by(convert: fn(Str) -> Text) -> List<Text> {
  all = List.filled_by(0x2_0000, code => Char.of(u32(code))).filter_map(c => c.map(one => "{one}"))
  all.filter(letter => convert(letter) != letter).chunks(33).map(letters => letters.join(""))
}

test "every letter is known in its other case, whatever the database's locale" {
  set_time_limit(5m)
  kind = each(Named.all)

  // In this locale, the database knows the case of A to Z alone.
  plain_c: Sql = """
    alter table upload alter name type text collate "C";
    alter table item alter name type text collate "C";
    alter table dish alter name type text collate "C";
    alter table source alter name type text collate "C"
    """
  pairs = names_changed_by(name => unicode.upper(name)).map(name => (name, unicode.upper(name)))
    + names_changed_by(name => unicode.lower_simple(name))
      .map(name => (name, unicode.lower_simple(name)))
  with_server(inserts: [plain_c], () => {
    pizzeria.add_pizza()
    for at, (one, other) in pairs {
      (first, second) = if at % 2 == 0 { (one, other) } else { (other, one) }
      expect is_saved(kind.save(first)) and is_taken(kind.save(second))
      expect owner().delete("{kind.path()}/{first.percent_encode()}").status() == 204
    }
  })
}

// These differ in case, or in some other small way. A search might take % or _ for a wildcard.
const close_names: List<Text> = [
  "ete-1", "Ete-1", "ETE-1", "été-1", "Été-1", "ete_1", "ete 1", "ete-10", "ete%", "ß", "SS", "ss",
]

type CloseName = Int where 0 <= it < close_names.size

test "an upload's name is taken just if an item's would be, unless it's the very same" (
  steps: [(CloseName, CloseName?); 12],
) {
  set_time_limit(5m)
  with_server(() => {
    pizzeria.add_pizza()

    // The servings in each upload. There's an item of the same name for as long as it's saved.
    var saved = Map<Text, Int>()
    for step, (sent, removed) in steps {
      (name, servings) = (close_names[sent], step + 1)
      item = api.add_item(name)
      reply = api.upload(name, [pizzas(june(20), servings)])
      taken = saved.keys().filter(other => unicode.upper(other) == unicode.upper(name))
      expect (item.status() == 201) == taken.is_empty()
      if item.status() == 201 or saved.has(name) {
        expect reply.status() == 204
        saved[name] = servings
      } else {
        expect refusal(reply, 409) == "name_taken: {taken[0]}"
      }

      if removed is some(at) {
        gone = close_names[at]
        status = if saved.swap_remove(gone) is none { 404 } else { 204 }
        for path in ["/sales", "/items"] {
          expect owner().delete("{path}/{gone.percent_encode()}").status() == status
        }
      }

      expect owner().get("/sales").int_at("items.size") == saved.size
      rows = test_db.rows("select upload || ': ' || servings from sale")
      expect rows.filter_map(row => row[0]).sorted()
        == saved.map((upload, sold) => "{upload}: {sold}").sorted()
    }
  })
}

test "an upload's taken name comes after a bad sale, and before an unknown source" {
  with_server(() => {
    pizzeria.open_with_flour()
    expect refusal(api.upload("JUNE", [Sale { at: june(4), dish: "pie", servings: 1 }]))
      == "unknown_dish: pie"
    covering = Covering("till", june(2), june(9))
    expect refusal(api.upload("JUNE", [pizzas(june(4), 1)], covering), 409) == "name_taken: june"
  })
}

test "an item's or a dish's taken name comes before its recipe, and the reply gives no name" {
  (item, dish) = each(("Cheese", "Pizza"), ("cheese", "pizza"))
  with_server(() => {
    pizzeria.open_with_flour()
    for (reply, reason) in [
      (api.add_item(item, "kg", Prep { makes: 1, lines: [("kale", 1)] }), "an item"),
      (api.add_dish(dish, [("kale", 1)]), "a dish"),
    ] {
      expect is_taken(reply) and not reply.contains(`"name":`)
      expect reply.text_at("error") == "{reason} already has that name"
    }
  })
}

test "the last item or dish that fits is added, and after that a taken name comes before `full`" {
  kind = each(Named.item, Named.dish)
  all_but_one: Sql = """
    insert into item (name, unit) select n, 'kg' from generate_series(1, 1998) n;
    insert into dish select n from generate_series(1, 998) n
    """
  with_server(inserts: [all_but_one], () => {
    pizzeria.add_pizza()
    created(kind.save("last"))
    expect is_taken(kind.save("LAST"))
    refused = kind.save("one more")
    expect refused.status() == 409 and refused.text_at("code") == "full"
  })
}

// ## Two names at once

test "of two names that differ only in case and are sent at once, just one is saved" {
  kind = each(Named.all)
  with_server(() => {
    pizzeria.add_pizza()
    pair = ["γύρος", "ΓΎΡΟΣ"]
    replies = simulate(only: [], () => tasks.map_index(2, at => kind.save(pair[at])))
    expect replies.count(reply => is_saved(reply)) == 1
    expect replies.count(reply => is_taken(reply)) == 1

    listed = owner().get(kind.path())
    expect pair.count(name => listed.contains(name)) == 1
  })
}

test "of two items or dishes that the database takes for one, and are sent at once, one is told so" {
  (kind, second) = (each(Named.item, Named.dish), each("ham", "HAM"))
  with_server(() => {
    pizzeria.add_pizza()
    pair = ["ham", second]
    replies = simulate(only: [], () => tasks.map_index(2, at => kind.save(pair[at])))
    expect replies.count(reply => is_saved(reply)) == 1
    expect replies.count(reply => is_taken(reply)) == 1
  })
}

test "of two new uploads that are sent at once, both are kept unless they differ only in case" {
  (other, second_status, kept) = each(("JULY-1", 409, 1), ("july-2", 204, 2))
  with_server(() => {
    pizzeria.add_pizza()
    names = ["july-1", other]
    statuses = simulate(only: [], () => tasks.map_index(2, at => {
      api.upload(names[at], [pizzas(june(31), 100)]).status()
    }))

    expect statuses.sorted() == [204, second_status]
    expect owner().get("/sales").int_at("items.size") == kept
    expect test_db.rows("select dish from sale").size == kept
  })
}

test "two sources' names can't differ only in case, even if they're sent at once" {
  with_server(() => {
    stored(api.set_source("till", june(2)))
    expect refusal(api.set_source("Till", june(3)), 409) == "name_taken: till"

    names = ["app", "APP"]
    statuses = simulate(only: [], () => tasks.map_index(2, at => {
      api.set_source(names[at], june(2)).status()
    }))

    expect statuses.sorted() == [204, 409]
  })
}

// ## Names that an earlier build saved

test "look-alike uploads from an earlier build both count, until one is removed" {
  saved: Sql = """
    insert into item (name, unit) values ('cheese', 'kg');
    insert into dish values ('pizza');
    insert into dish_line values ('pizza', 'epoch', 'cheese', 0.2);
    insert into upload values
      ('june-20', 1, '2026-06-20Z', '2026-06-20Z'), ('June-20', 1, '2026-06-20Z', '2026-06-20Z');
    insert into sale select name, first_at, 'pizza', 100, '[]' from upload
    """
  (removed, kept) = each(("June-20", "june-20"), ("june-20", "June-20"))
  after_upgrade(:before_index_upload_in_any_case, saved, () => {
    created(api.count(june(16), [("cheese", 50)]))
    created(api.count(june(23), [("cheese", 30)]))
    expected = "gaps.0.amounts.expected"
    expect owner().get("/sales").int_at("items.size") == 2
    expect owner().get("/report").json_at(expected) == "40.000"

    stored(api.upload(removed, [pizzas(june(20), 50)]))
    expect refusal(api.upload("JUNE-20", [pizzas(june(20), 100)]), 409) == "name_taken: June-20"
    expect owner().get("/report").json_at(expected) == "30.000"

    expect owner().delete("/sales/{removed}").status() == 204
    expect refusal(api.upload(removed, [pizzas(june(20), 100)]), 409) == "name_taken: {kept}"
    expect owner().get("/report").json_at(expected) == "20.000"
  })
}

test "pairs that an earlier build saved in Greek stay, and each works under its exact name" {
  saved: Sql = """
    insert into item (name, unit) values ('κιμάς', 'kg'), ('ΚΙΜΆΣ', 'kg');
    insert into dish values ('γύρος'), ('ΓΎΡΟΣ');
    insert into dish_line values ('γύρος', 'epoch', 'κιμάς', 0.2), ('ΓΎΡΟΣ', 'epoch', 'ΚΙΜΆΣ', 0.1);
    insert into source values ('κήπος', '2026-09-01Z', null), ('ΚΉΠΟΣ', '2026-09-01Z', null);
    insert into upload values
      ('Ιούνιος-1', 2, '2026-06-20Z', '2026-06-20Z'), ('ΙΟΎΝΙΟΣ-1', 2, '2026-06-20Z', '2026-06-20Z');
    insert into sale select upload.name, first_at, dish.name, 100, '[]' from upload, dish
    """
  after_upgrade(:before_add_upload_name_key, saved, () => {
    for day in [16, 23] { created(api.count(june(day), [("κιμάς", 0), ("ΚΙΜΆΣ", 0)])) }
    before = owner().get("/report")
    expect [0, 1].map(at => before.json_at("gaps.{at}.amounts.expected")) == ["20.000", "40.000"]

    pizzeria.add_pizza()
    for (kind, pair, third) in [
      (Named.upload, ["Ιούνιος-1", "ΙΟΎΝΙΟΣ-1"], "ιούνιος-1"),
      (Named.source, ["κήπος", "ΚΉΠΟΣ"], "Κήπος"),
      (Named.dish, ["γύρος", "ΓΎΡΟΣ"], "Γύρος"),
      (Named.item, ["κιμάς", "ΚΙΜΆΣ"], "Κιμάς"),
    ] {
      expect is_taken(kind.save(third))
      for name in pair {
        expect owner().get(kind.path()).contains(name)
        if kind is :upload | :source { expect is_saved(kind.save(name)) }
      }
    }

    stored(api.change_recipe("ΓΎΡΟΣ", june(1), [("κιμάς", 1)]))
    stored(api.set_stocked("ΚΙΜΆΣ"))

    // The pair's other name is still known, though it was saved before the upgrade.
    expect owner().delete("/sales/{"Ιούνιος-1".percent_encode()}").status() == 204
    expect refusal(Named.upload.save("Ιούνιος-1"), 409) == "name_taken: ΙΟΎΝΙΟΣ-1"
  })
}

test "an upload's name is known in capitals if an earlier build saved it" {
  saved: Sql = """
    insert into upload
      select 'mayıs-' || n, 0, '2026-05-04Z', '2026-05-04Z' from generate_series(1, 2500) n
    """
  number = each(1, 2_500)
  after_upgrade(:before_add_upload_name_key, saved, () => {
    pizzeria.add_pizza()
    expect refusal(Named.upload.save("MAYIS-{number}"), 409) == "name_taken: mayıs-{number}"
    expect is_saved(Named.upload.save("MAYIS-0"))
    expect refusal(Named.upload.save("MAYIS-{number}"), 409) == "name_taken: mayıs-{number}"
  })
}
