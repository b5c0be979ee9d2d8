// Uploads of sales. Those that cover a stretch of a source are in sources.tests.
import keys
import sql
import tasks
import server/scenarios
import server/test_db
import ./support/api { Sale }
import ./support/harness { after_upgrade, owner, with_server }
import ./support/pizzeria { pizzas }
import ./support/replies { created, figure, first_gap, refusal, stored }
import ./support/times { june }
import ./support/trattoria { add_menu, upload_body }

with scenarios
with Keys, keys.KeyChecks = harness.test_keys()

test "sales that are uploaded again, even at the same time, are kept once" {
  with_server(() => {
    add_menu()
    expect tasks.map_index(3, _ => owner().put("/sales/feb-3", upload_body).status())
      == [204, 204, 204]
    expect test_db.rows("select dish from sale").size == 2  // the pizza and its extra
    expect owner().get("/sales").int_at("items.size") == 1
    expect owner().delete("/dishes/pizza").status() == 409

    expect owner().delete("/sales/feb-3").status() == 204
    expect test_db.rows("select dish from sale").size == 0
  })
}

test "an upload with a bad sale is refused, and the earlier one stays" {
  with_server(() => {
    add_menu()
    expect owner().put("/sales/feb-3", upload_body).status() == 204
    for (right, wrong, why) in [
      ("pizza", "pie", "unknown_dish: pie"),
      ("pizza", `p\u0000`, "unknown_dish: p\u{0}"),
      ("extra cheese", "ham", "unknown_dish: ham"),
      ("sauce", "tomato", "not_in_recipe: tomato"),
      (`"sauce"`, `"sauce","sauce"`, "listed_twice: sauce"),
    ] {
      expect refusal(owner().put("/sales/feb-3", upload_body.replace(right, wrong))) == why
    }

    for year in ["0000", "1969", "9999"] {
      reply = owner().put("/sales/feb-3", upload_body.replace("2027", year))
      expect reply.status() == 400 and reply.contains("before 1970")
    }

    expect test_db.rows("select dish from sale").size == 2
  })
}

test "an omission takes nothing off once the recipe lacks its line, and can't be sent again" {
  with_server(() => {
    pizzeria.open_with_flour()
    plain = Sale { ..pizzas(june(4), 10), without: ["cheese"] }
    stored(api.upload("plain", [plain]))
    stored(api.change_recipe("pizza", june(3), [("flour", 0.2)]))
    expect figure("flour", "amounts.expected") == "20.000"
    expect figure("cheese", "amounts.expected") == "0.000"

    before = owner().get("/report").body
    expect refusal(api.upload("plain", [plain])) == "not_in_recipe: cheese"
    expect owner().get("/report").body == before
  })
}

test "a sale has 20 extras at most, and each is one more dish" {
  with_server(() => {
    pizzeria.open_with_flour()
    for (extras, status) in [(20, 204), (21, 400)] {
      sale = Sale { ..pizzas(june(4), 1), extras: List.filled(extras, "pizza") }
      expect api.upload("june", [sale]).status() == status
      expect figure("cheese", "amounts.expected") == "4.200"
    }
  })
}

test "an earlier build's uploads may overlap or skip a day, and are reported as they were" {
  saved: Sql = """
    insert into item (name, unit) values ('cheese', 'kg');
    insert into dish values ('pizza');
    insert into dish_line values ('pizza', 'epoch', 'cheese', 0.2);
    insert into upload values ('a', 2, '2026-06-03Z', '2026-06-05Z'), ('b', 2, '2026-06-04Z', '2026-06-08Z');
    insert into sale select name, unnest(array[first_at, last_at]), 'pizza', 20, '[]' from upload
    """
  after_upgrade(:before_create_source, saved, () => {
    created(api.count(june(2), [("cheese", 50)]))
    created(api.count(june(9), [("cheese", 30)]))
    expect owner().get("/sources").body == `{"sources":[]}`
    expect owner().get("/report").body
      == `{"from":"2026-06-02T00:00:00.000Z","to":"2026-06-09T00:00:00.000Z","gaps":[`
        + `{"ingredient":"cheese","unit":"kg","gap_cost":null,"waste_cost":null,`
        + `"used_cost":null,"unit_cost":null,`
        + `"amounts":{"opening":50.000,"delivered":0.000,"closing":30.000,"used":20.000,`
        + `"expected":16.000,"wasted":0.000,"gap":4.000,"rounding":0.000,"batch_excess":0.000},`
        + `"missing":{"opening":[],"closing":[]},"trend":{"periods":1,"dishes":null}}],`
        + `"unknown":[],"missing_sales":[],"totals":{"used_cost":0.00,"waste_cost":0.00,`
        + `"gap_cost":0.00,"loss_cost":0.00,"unpriced":["cheese"]}}`

    stored(api.upload("a", [pizzas(june(3), 30), pizzas(june(5), 30)]))
    expect owner().delete("/sales/b").status() == 204
    expect first_gap() == "expected 12.000, gap 8.000, cost null"
  })
}
