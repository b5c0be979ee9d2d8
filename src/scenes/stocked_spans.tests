// The times between which an item was stocked, and the changes that would contradict them.
import keys
import sql
import tasks
import server/scenarios { Reply }
import ./support/api { Lines, Prep, Sale }
import ./support/harness { after_upgrade, owner, with_server }
import ./support/model { Action, Food, Model, When }
import ./support/pizzeria
import ./support/replies { created, refusal, stored }
import ./support/times { evening, june }
import ./support/trattoria { add_items, add_menu }

with scenarios
with Keys, keys.KeyChecks = harness.test_keys()

fn sell_one(day: Int, dish: Str, extras: List<Text> = [], without: List<Text> = []) -> Reply {
  api.upload("feb-{day}", [Sale { at: evening(day), dish, servings: 1, extras, without }])
}

test "a sauce needs no count while a manager says that it wasn't stocked" {
  with_server(() => {
    add_items()
    created(api.count(evening(1), [("tomato", 10), ("cheese", 2)]))
    created(api.make_batch(evening(3) - 14h, "sauce", 3))
    created(api.count(evening(8), [("tomato", 4), ("sauce", 3), ("cheese", 2)]))
    expect owner().get("/report").int_at("unknown.size") == 1

    // The batch and the count each show that there was some.
    expect refusal(api.set_stocked("sauce", from: evening(3) + 2h)) == "was_stocked: sauce"
    expect refusal(api.set_stocked("sauce", until: evening(3) + 2h)) == "was_stocked: sauce"

    stored(api.set_stocked("sauce", from: evening(3) - 14h, until: evening(9) + 2h))
    expect owner().get("/report").json_at("gaps.1.amounts.gap") == "0.000"

    expect refusal(api.count(evening(15), [("sauce", 1)])) == "not_stocked: sauce"
    for (day, missing) in [(15, `["cheese"]`), (9, `["cheese","sauce"]`)] {
      counted = api.count(evening(day), [("tomato", 1)])
      expect counted.status() == 201 and counted.json_at("missing") == missing
    }
  })
}

test "a sauce that was being sold can't be said to have come later, and so stays unknown" {
  with_server(() => {
    add_menu()
    for day in [1, 8] {
      created(api.count(evening(day), [("tomato", 10), ("cheese", 2)]))
    }

    stored(sell_one(3, "pizza"))

    expect refusal(api.set_stocked("sauce", from: evening(20))) == "was_stocked: sauce"
    expect refusal(api.set_stocked("sauce", until: evening(2))) == "was_stocked: sauce"
    expect owner().get("/report").text_at("unknown.0.ingredient") == "tomato"
    stored(api.set_stocked("sauce", from: evening(3), until: evening(3)))
  })
}

test "a sale can't have an item that wasn't stocked, by an extra or a new recipe either" {
  with_server(() => {
    add_menu()
    stored(api.set_stocked("cheese", from: evening(10), until: evening(20)))
    expect refusal(sell_one(9, "pizza")) == "not_stocked: cheese"
    expect refusal(sell_one(21, "salad", extras: ["extra cheese"])) == "not_stocked: cheese"
    expect owner().get("/sales").int_at("items.size") == 0
    stored(sell_one(9, "pizza", without: ["cheese"]))

    stored(sell_one(5, "salad"))
    expect refusal(api.change_recipe("salad", evening(5), [("cheese", 1)])) == "not_stocked: cheese"
    stored(api.change_recipe("salad", evening(6), [("cheese", 1)]))
  })
}

test "a batch that follows its recipe has the recipe's items" {
  with_server(() => {
    add_items()
    stored(api.set_stocked("tomato", until: evening(4)))
    expect refusal(api.make_batch(evening(5), "sauce", 3)) == "not_stocked: tomato"
    created(api.make_batch(evening(4), "sauce", 3))
    expect refusal(api.set_stocked("tomato", until: evening(3))) == "was_stocked: tomato"

    stored(api.set_stocked("cheese", until: evening(3)))
    cheesy = Prep { makes: 1, lines: [("cheese", 1)] }
    expect refusal(api.correct_recipe("sauce", cheesy)) == "not_stocked: cheese"
  })
}

test "a sauce can outlast what it's made from, but can't come before it" {
  with_server(() => {
    add_menu()
    stored(sell_one(5, "pizza"))
    expect refusal(api.set_stocked("tomato", from: evening(6))) == "was_stocked: tomato"
    stored(api.set_stocked("tomato", from: evening(3), until: evening(4)))
    expect refusal(sell_one(2, "pizza")) == "not_stocked: tomato"
    stored(sell_one(9, "pizza"))
  })
}

test "spans are checked against the recipes as they'd stand, and a refusal keeps them all" {
  with_server(() => {
    pizzeria.open()
    created(api.add_item("truffle", "g"))
    stored(api.set_stocked("truffle", until: june(14)))

    truffled: Lines = [("cheese", 0.12), ("truffle", 2)]
    stored(api.change_recipe("pizza", june(8), truffled))

    listed = owner().get("/dishes").body
    expect refusal(api.change_recipe("pizza", june(8), truffled, replace_later: true))
      == "not_stocked: truffle"
    expect owner().get("/dishes").body == listed
    expect pizzeria.recipes() == ["0.100", "0.120", "0.200"]
  })
}

test "of a span and a sale that are at odds and sent at once, just one is kept" {
  with_server(() => {
    add_menu()
    statuses = simulate(only: [], () => tasks.map_index(2, at => {
      if at == 0 {
        api.set_stocked("sauce", from: evening(20)).status()
      } else {
        sell_one(3, "pizza").status()
      }
    }))

    expect statuses.sorted() == [204, 422]
  })
}

test "a change is refused just if it would contradict a stocked span" (
  steps: [(Action, Food, When, Bool); 12],
) {
  set_time_limit(5m)
  with_server(() => {
    var model = Model()
    for (action, food, when, is_start) in steps {
      model.act(action)
      model.act(if is_start { :stock(food, when, none) } else { :stock(food, none, when) })
    }

    model.check_every_report()
  })
}

// ## Spans that an earlier build saved

test "an upgrade drops a saved span that a sale contradicts, so the sauce is unknown again" {
  saved: Sql = """
    insert into item (name, unit) values ('tomato', 'kg');
    insert into item (name, unit, makes, stocked_from) values ('sauce', 'l', 3, '2027-02-20Z');
    insert into prep_line values ('sauce', 'tomato', 6);
    insert into dish values ('pasta');
    insert into dish_line values ('pasta', 'epoch', 'sauce', 1);
    insert into upload values ('feb-3', 1, '2027-02-03Z', '2027-02-03Z');
    insert into sale values ('feb-3', '2027-02-03Z', 'pasta', 1, '[]')
    """
  after_upgrade(:before_drop_false_spans, saved, () => {
    for day in [1, 8] { created(api.count(evening(day), [("tomato", 10)])) }
    expect owner().get("/report").int_at("unknown.size") == 1
  })
}

test "an upgrade drops just the ends of saved spans that are contradicted" (
  actions: [Action; 6],
  spans: [(When, When); 4],
) {
  set_time_limit(5m)
  with_server(() => {
    var model = Model()
    for action in actions { model.act(action) }
    model.upgrade_with(spans)
  })
}
