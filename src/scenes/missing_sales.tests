// What a report shows while sales are due and not uploaded.
import keys
import server/scenarios
import ./support/api { Covering }
import ./support/harness { owner, with_server }
import ./support/pizzeria { pizzas }
import ./support/replies { first_gap, id_of, missing_sales, stored }
import ./support/times { june }

with scenarios
with Keys, keys.KeyChecks = harness.test_keys()

test "a day that nobody uploaded is missing, until someone does" {
  with_server(() => {
    pizzeria.open_with_a_day_missing()
    found = owner().get("/report")
    expect found.json_at("missing_sales")
      == `[{"source":"till","from":"2026-06-05T00:00:00.000Z","to":"2026-06-06T00:00:00.000Z"}]`
    expect found.json_at("gaps") == "[]"
    expect found.json_at("unknown")
      == `[{"ingredient":"cheese","unit":"kg","gap_cost":null,"waste_cost":0.00,`
        + `"used_cost":200.00,"unit_cost":10.000000,`
        + `"amounts":{"opening":50.000,"delivered":0.000,"closing":30.000,"used":20.000,`
        + `"expected":null,"wasted":0.000,"gap":null,"rounding":null,"batch_excess":0.000},`
        + `"missing":{"opening":[],"closing":[]},"trend":{"periods":0,"dishes":null}}]`

    stored(api.upload("c", [pizzas(june(6), 10)], Covering("till", june(5), june(6))))
    expect missing_sales() == []
    expect first_gap() == "expected 20.000, gap 0.000, cost 0.00"

    for name in ["c", "b"] { expect owner().delete("/sales/{name}").status() == 204 }
    expect missing_sales() == ["till 05-09"]
  })
}

test "sales that are missing just outside a report's period leave its gaps known" {
  with_server(() => {
    pizzeria.open_with_a_day_missing()
    (fifth, sixth) =
      (id_of(api.count(june(5), [("cheese", 41)])), id_of(api.count(june(6), [("cheese", 40)])))
    expect first_gap("closing={fifth}") == "expected 8.000, gap 1.000, cost 10.00"
    expect first_gap() == "expected 10.000, gap 0.000, cost 0.00"
    expect missing_sales() == []
    for query in ["closing={sixth}", "opening={fifth}"] {
      expect owner().get("/report?{query}").json_at("gaps") == "[]"
    }
  })
}

test "a day when the restaurant was closed has no sales, and none missing" {
  with_server(() => {
    pizzeria.open_with_a_day_missing()
    stored(api.upload("c", [], Covering("till", june(5), june(6))))
    expect missing_sales() == []
    expect first_gap() == "expected 18.000, gap 2.000, cost 20.00"
  })
}

test "each source's sales are missing by themselves, and add up once they're there" {
  with_server(() => {
    pizzeria.open_with_a_day_missing()
    stored(api.set_source("app", june(7), june(12)))
    expect missing_sales() == ["till 05-06", "app 07-09"]

    stored(api.upload("c", [pizzas(june(6), 10)], Covering("till", june(5), june(6))))
    stored(
      api.upload("d", [pizzas(june(8), 5), pizzas(june(11), 7)], Covering("app", june(7), june(12)))
    )
    expect missing_sales() == []
    expect first_gap() == "expected 21.000, gap -1.000, cost -10.00"
  })
}

test "what an upload covered is missing again, once it's replaced by one that doesn't" {
  with_server(() => {
    pizzeria.open_with_a_day_missing()
    stored(api.set_source("app", june(2), june(4)))
    stored(api.upload("b", [], Covering("app", june(3), june(4))))
    expect missing_sales() == ["app 02-03", "till 05-09"]

    stored(api.upload("a", [pizzas(june(1), 1)]))
    expect missing_sales() == ["app 02-03", "till 02-09"]
  })
}
