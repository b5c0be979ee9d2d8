// The menu, and each dish's recipes over time.
import json
import keys
import tasks
import server/db
import server/scenarios { Reply }
import server/test_db
import /src/amounts { Quantity }
import /src/dishes { Dish }
import ./support/api { Lines }
import ./support/harness { execute, owner, with_server }
import ./support/model { Food, Meal, Model, Nudge, Order, When }
import ./support/pizzeria { pizzas }
import ./support/replies { created, figure, first_gap, id_of, refusal, stored }
import ./support/times { evening, june }
import ./support/trattoria { add_menu }

with scenarios
with Keys, keys.KeyChecks = harness.test_keys()

test "a dish lists each of its items once" {
  with_server(() => {
    add_menu()
    expect refusal(api.add_dish("soup", [("tomato", 1), ("tomato", 1)])) == "listed_twice: tomato"
  })
}

test "a dish's recipe can't start before 1970, and may start in the future" {
  with_server(() => {
    pizzeria.add_pizza()
    early = api.change_recipe("pizza", Moment.epoch() - 1us, [("cheese", 1)])
    expect early.status() == 400 and early.text_at("error") == "a time can't be before 1970"
    stored(api.change_recipe("pizza", june(1_000), [("cheese", 1)]))
  })
}

test "a dish's new recipe keeps the earlier ones, and replaces the later ones if it's asked to" {
  with_server(() => {
    add_menu()
    for from in [evening(20), evening(10)] {
      stored(api.change_recipe("salad", from, [("tomato", 0.4)], replace_later: true))
      expect api.change_recipe("soup", from, [("tomato", 0.4)], replace_later: true).status() == 404
    }

    listed = owner().get("/dishes")
    expect listed.int_at("dishes.2.recipes.size") == 2
    expect listed.json_at("dishes.2.recipes.0.lines.0.quantity") == "0.300"
    expect listed.text_at("dishes.2.recipes.1.from").starts_with("2027-02-10T22:00:00")
  })
}

test "correcting an old recipe leaves today's as it is" {
  with_server(() => {
    pizzeria.open()
    stored(api.change_recipe("pizza", june(8), [("cheese", 0.12)]))
    expect first_gap() == "expected 20.000, gap 0.000, cost 0.00"
    expect pizzeria.recipes() == ["0.100", "0.120", "0.200"]
  })
}

test "a recipe with the same start as another replaces that one alone" {
  with_server(() => {
    pizzeria.open()
    stored(api.change_recipe("pizza", june(8), [("cheese", 0.12)]))
    stored(api.change_recipe("pizza", june(8), [("cheese", 0.15)]))
    expect pizzeria.recipes() == ["0.100", "0.150", "0.200"]

    closing = owner().get("/records?kind=count").int_at("items.1.id")  // June 16
    opening = id_of(api.count(june(2), [("cheese", 54.5)]))
    stored(api.upload("early", [pizzas(june(5), 10), pizzas(june(8), 10), pizzas(june(15), 10)]))
    expect first_gap("opening={opening}&closing={closing}")
      == "expected 4.500, gap 0.000, cost 0.00"
  })
}

test "a recipe that replaces the later ones takes over their sales" {
  with_server(() => {
    pizzeria.open()
    stored(api.change_recipe("pizza", june(8), [("cheese", 0.12)], replace_later: true))
    expect pizzeria.recipes() == ["0.100", "0.120"]
    expect first_gap() == "expected 12.000, gap 8.000, cost 80.00"
  })
}

test "a sale at a count's time takes a recipe that starts then, in the period that the count ends" {
  (delay, expected, gap) = each((0s, "22.500", "-2.500"), (1s, "18.000", "2.000"))
  with_server(() => {
    pizzeria.open_with_flour()
    stored(api.upload("june", [pizzas(june(9), 90)]))
    stored(api.change_recipe("pizza", june(9) + delay, [("cheese", 0.25)]))
    expect figure("cheese", "amounts.expected") == expected
    expect figure("cheese", "amounts.gap") == gap
  })
}

test "recipes with different starts that are sent at once are all kept" {
  with_server(() => {
    pizzeria.add_pizza()
    _ = simulate(only: [], () => tasks.map_index(2, at => {
      stored(api.change_recipe("pizza", june(8 + at), [("cheese", Quantity(1 + at))]))
    }))

    expect pizzeria.recipes() == ["0.100", "1.000", "2.000"]
  })
}

type SaleNumber = Int where 0 <= it < 5

test "a dish's recipe changes just the sales from its start until the next recipe's" (
  starts: [SaleNumber; 5],
) {
  set_time_limit(5m)
  with_server(() => {
    // Each sale is alone in its period, so that period's report says what it takes.
    times = [june(2), june(3) - 1us, june(3), june(3) + 1us, june(4)]
    pizzeria.add_pizza()
    created(api.count(june(1), [("cheese", 0)]))
    count_ids = times.map(at => id_of(api.count(at, [("cheese", 0)])))
    stored(api.upload("all", times.map(at => pizzas(at, 1))))

    var takes = times.map(_ => Text("0.100"))
    for step, first in starts {
      kilos = step + 1
      stored(api.change_recipe("pizza", times[first], [("cheese", Quantity(kilos))]))
      next = starts[..step].filter(other => other > first).min() else times.size
      for sale in first..next { takes[sale] = "{kilos}.000" }

      reports = count_ids.map(id => owner().get("/report?closing={id}"))
      expect reports.map(found => found.json_at("gaps.0.amounts.expected")) == takes
    }
  })
}

// ## A long history of recipes

// Saves a dish unchecked, as an earlier build could. Its recipes are a day apart from 1970 on, and
// all but the last have 50 of its lines.
fn save_long_dish(name: Text, lines: Int) {
  execute(
    "insert into item (name, unit) select n, 'kg' from generate_series(0, 49) n on conflict do nothing"
  )
  execute("insert into dish values ({name})")
  execute("""
    insert into dish_line
    select {name}, timestamptz 'epoch' + n / 50 * interval '24 hours', n % 50, 1
    from generate_series(0, {lines}::int - 1) n
    """)
}

type FewLines = Int where 1 <= it <= 120

test "each page has as many whole dishes as fit, and the pages together are the menu" (
  sizes: [FewLines; 6],
  first_few: [Bool; 3],
  slack: Nudge,
) {
  set_time_limit(5m)

  // The first page is just filled, or is a line off.
  max_lines = sizes[..1 + first_few.count(is_in => is_in)].sum() + Int(slack) - 1
  with_server(() => {
    for at, size in sizes { save_long_dish("dish/{at} & é", size) }

    var listed = List<Dish>(), after: Text? = none
    with db.Pool = db.new_pool(), db.Db = test_db.of_scene() {
      loop {
        page = db.snapshot(tx => dishes.load_page(edit tx, after, max_lines))
        (first, end) = (listed.size, listed.size + page.dishes.size)
        expect end == first + 1 or (end > first and sizes[first..end].sum() <= max_lines)
        expect (page.next is none) == (end == sizes.size)
        listed.append(page.dishes)
        after = page.next else break
        expect sizes[first..end + 1].sum() > max_lines
      }
    }

    expect listed.map(dish => dish.recipes.sum(version => version.lines.size)) == sizes
    expect owner().get("/dishes").body == json.object().put("dishes", listed).finish()
    expect owner().get("/dishes?after=pizza").status() == 400
  })
}

// Gives the long dish a recipe of this many lines, from a day after 1970 began.
fn change_long_dish(day: Int, size: Int, replace_later: Bool = false) -> Reply {
  lines: Lines = List.filled_by(size, number => ("{number}", 2))
  api.change_recipe("long", Moment.epoch() + 24h * day, lines, replace_later)
}

fn is_full(reply: Reply) -> Bool { reply.status() == 409 and reply.text_at("code") == "full" }

test "a dish's recipes can't grow past 100,000 lines, even by two changes at once" {
  set_time_limit(5m)
  with_server(() => {
    save_long_dish("long", 99_950)
    replies = tasks.map_index(2, at => change_long_dish(3_000 + at, 50))
    expect replies.count(reply => reply.status() == 204) == 1
      and replies.any(reply => is_full(reply))

    expect is_full(change_long_dish(4_000, 1))
    expect is_full(change_long_dish(4_000, 1, replace_later: true))
    expect change_long_dish(7, 50).status() == 204
    expect change_long_dish(7, 49).status() == 204
    expect change_long_dish(4_000, 1).status() == 204
    expect is_full(change_long_dish(7, 50))
    expect is_full(change_long_dish(3_999, 2, replace_later: true))
    expect test_db.rows("select count(*), sum(quantity) from dish_line")
      == [["100000", "100100.000"]]

    expect change_long_dish(2_999, 50, replace_later: true).status() == 204
  })
}

test "a dish that an earlier build let past the limit can be corrected, but can't grow" {
  set_time_limit(5m)
  with_server(() => {
    save_long_dish("long", 100_100)
    expect is_full(change_long_dish(4_000, 1))
    expect change_long_dish(7, 50).status() == 204
    expect change_long_dish(7, 49).status() == 204
    expect is_full(change_long_dish(7, 50))
  })
}

test "an upload or a report reads no recipe that its sales don't use" (
  changes: [(Meal, When, Food, Food); 8],
  orders: [Order; 3],
) {
  set_time_limit(5m)
  with_server(() => {
    var model = Model()
    for day in [2, 3, 4] {
      model.act(:count(When { day, nudge: :exactly }, [9, 8, 7, 6], none))
    }

    for at, (meal, when, food, other) in changes {
      model.act(:change_dish(meal, when, food, other, 1 + at, false))
    }

    model.spoil_recipes_but_for(orders, Moment.epoch(), evening(6))
    model.act(:upload(:first, orders))
    for closing in [1, 2] {
      model.spoil_recipes_but_for(orders, evening(2), evening(2 + closing))
      model.check_report(closing - 1, closing)
    }
  })
}
