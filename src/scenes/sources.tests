// Sources of sales, and the uploads that cover them.
import keys
import tasks
import server/scenarios
import ./support/api { Covering }
import ./support/harness { owner, with_server }
import ./support/model { Action, Model, SourceAction, When }
import ./support/pizzeria { pizzas }
import ./support/replies { refusal, stored, upload_names }
import ./support/times { june }

with scenarios
with Keys, keys.KeyChecks = harness.test_keys()

test "a source is added, given a new span, listed by name and removed" {
  with_server(() => {
    expect owner().get("/sources").body == `{"sources":[]}`
    stored(api.set_source("till", june(1), june(30)))
    stored(api.set_source("app/web", june(7), june(12)))
    stored(api.set_source("till", june(2)))
    expect owner().get("/sources").json_at("sources")
      == `[{"name":"app/web","from":"2026-06-07T00:00:00.000Z","until":"2026-06-12T00:00:00.000Z"},`
        + `{"name":"till","from":"2026-06-02T00:00:00.000Z"}]`

    expect owner().delete("/sources/Till").status() == 404
    expect owner().delete("/sources/app%2Fweb").status() == 204
    expect owner().get("/sources").int_at("sources.size") == 1
  })
}

test "a source's span starts before it ends, and not before 1970" {
  with_server(() => {
    expect api.set_source("till", june(2), june(2)).status() == 400
    expect api.set_source("till", june(2), june(1)).status() == 400
    expect api.set_source("till", Moment.epoch() - 1us).status() == 400
    expect owner().put("/sources/till", `{"until":"2026-06-02T00:00:00Z"}`).status() == 400
    expect owner().get("/sources").int_at("sources.size") == 0

    stored(api.set_source("till", Moment.epoch(), Moment.epoch() + 1us))
    stored(api.set_source("till", june(1_000), june(2_000)))
  })
}

test "there are 20 sources at most, and each can still be changed" {
  with_server(() => {
    for number in 0..19 { stored(api.set_source("till {number}", june(2))) }
    statuses = simulate(only: [], () => tasks.map_index(2, at => {
      api.set_source("app {at}", june(2)).status()
    }))

    expect statuses.sorted() == [204, 409]
    expect api.set_source("one more", june(2)).text_at("code") == "full"
    stored(api.set_source("till 0", june(3)))
    expect owner().get("/sources").int_at("sources.size") == 20
  })
}

// ## Uploads that cover a stretch of a source

test "an empty upload needs a source, and is listed by the end of its stretch" {
  with_server(() => {
    pizzeria.open_with_a_day_missing()
    stored(api.upload("c", [], Covering("till", june(5), june(6))))
    empty = api.upload("d", [])
    expect empty.status() == 422 and empty.text_at("code") == "no_sales"
    expect upload_names() == ["b", "c", "a"]

    stored(api.upload("old", [pizzas(june(1), 1)]))
    first = owner().get("/sales?limit=2")
    expect first.json_at("items")
      == `[{"name":"b","sales":1,"first_at":"2026-06-08T00:00:00.000Z","last_at":"2026-06-08T00:00:00.000Z",`
        + `"source":"till","from":"2026-06-06T00:00:00.000Z","to":"2026-06-09T00:00:00.000Z"},`
        + `{"name":"c","sales":0,"source":"till","from":"2026-06-05T00:00:00.000Z","to":"2026-06-06T00:00:00.000Z"}]`
    second = owner().get("/sales?limit=2&after={first.text_at("next")}")
    expect second.text_at("items.0.name") == "a"
    expect second.json_at("items.1")
      == `{"name":"old","sales":1,"first_at":"2026-06-01T00:00:00.000Z","last_at":"2026-06-01T00:00:00.000Z"}`
  })
}

test "an upload gives all three of its source and times, in order, from 1970 up to a day ahead" {
  with_server(() => {
    pizzeria.add_till()
    fields = [`"source":"till",`, `"from":"2026-06-02T00:00:00Z",`, `"to":"2026-06-03T00:00:00Z",`]
    sales = `"sales":[{"at":"2026-06-03T00:00:00Z","dish":"pizza","servings":1}]}`
    for one in fields {
      for given in [Text(one), fields.join("").replace(one, "")] {
        expect owner().put("/sales/a", "\{{given}{sales}").status() == 400
      }
    }

    expect api.upload("a", [], Covering("till", june(3), june(3))).status() == 400
    expect api.upload("a", [], Covering("till", june(4), june(3))).status() == 400
    expect api.upload("a", [], Covering("till", Moment.epoch() - 1us, june(3))).status() == 400
    expect api.upload("a", [], Covering("till", june(3), Clock.now() + 24h + 1m)).status() == 400
    expect upload_names() == []
    stored(api.upload("a", [], Covering("till", june(3), Clock.now() + 24h)))
    stored(owner().put("/sales/b", "\{{fields.join("")}{sales}"))
  })
}

test "a source's time is covered once, however the upload is named" {
  with_server(() => {
    pizzeria.open_with_a_day_missing()
    expect refusal(
      api.upload("a-again", [pizzas(june(4), 40)], Covering("till", june(2), june(5))),
      409,
    ) == "overlap: a"
    stored(api.upload("a", [pizzas(june(4), 40)], Covering("till", june(2), june(5))))
    expect refusal(api.upload("c", [], Covering("till", june(4), june(7))), 409) == "overlap: a"
    expect refusal(api.upload("c", [], Covering("till", june(5) - 1us, june(6))), 409)
      == "overlap: a"
    expect refusal(api.upload("c", [], Covering("till", june(5), june(6) + 1us)), 409)
      == "overlap: b"
    expect refusal(api.upload("a", [], Covering("till", june(2), june(7))), 409) == "overlap: b"
    expect upload_names() == ["b", "a"]

    stored(api.set_source("app", june(2)))
    stored(api.upload("c", [], Covering("app", june(2), june(9))))
  })
}

test "of two uploads for a source that are sent at once, both are kept unless they overlap" {
  (from, second_status, kept) = each((5, 409, 3), (9, 204, 4))
  with_server(() => {
    pizzeria.open_with_a_day_missing()
    days = [5, from]
    statuses = simulate(only: [], () => tasks.map_index(2, at => {
      api.upload("c{at}", [], Covering("till", june(days[at]), june(days[at] + 1))).status()
    }))

    expect statuses.sorted() == [204, second_status] and upload_names().size == kept
  })
}

test "an upload has to fit its stretch and its source, which stays while it's named" {
  with_server(() => {
    pizzeria.open_with_a_day_missing()
    (before, listed) = (owner().get("/report").body, owner().get("/sales").body)
    for at in [june(5), june(6) + 1us] {
      expect refusal(api.upload("c", [pizzas(at, 1)], Covering("till", june(5), june(6))))
        == "outside_upload: c"
    }

    expect refusal(api.upload("c", [], Covering("till", june(1), june(2))))
      == "outside_source: till"
    expect refusal(api.upload("a", [], Covering("till", june(2) - 1us, june(5))))
      == "outside_source: till"
    expect refusal(api.upload("c", [], Covering("tll", june(5), june(6)))) == "unknown_source: tll"
    expect refusal(api.upload("c", [], Covering("Till", june(5), june(6))))
      == "unknown_source: Till"
    expect owner().delete("/sources/till").status() == 409
    expect owner().get("/report").body == before and owner().get("/sales").body == listed

    for name in ["a", "b"] { expect owner().delete("/sales/{name}").status() == 204 }
    expect owner().delete("/sources/till").status() == 204
  })
}

test "a sale needs a source just while one is due" {
  with_server(() => {
    pizzeria.open_with_a_day_missing()
    expect refusal(api.upload("new", [pizzas(june(3), 1)])) == "source_needed: till"
    expect refusal(api.upload("a", [pizzas(june(1), 1), pizzas(june(2) + 1us, 1)]))
      == "source_needed: till"
    stored(api.upload("old", [pizzas(june(2), 1)]))

    stored(api.set_source("till", june(2), june(9)))
    expect refusal(api.upload("new", [pizzas(june(9), 1)])) == "source_needed: till"
    stored(api.upload("either-side", [pizzas(june(1), 1), pizzas(june(9) + 1us, 1)]))
  })
}

test "a span that would put a saved upload at fault is refused, and names it" {
  with_server(() => {
    pizzeria.open_with_a_day_missing()
    stored(api.upload("old", [pizzas(june(2), 1)]))
    listed = owner().get("/sources").body

    expect refusal(api.set_source("till", june(2), june(8))) == "outside_source: b"
    expect refusal(api.set_source("till", june(2), june(9) - 1us)) == "outside_source: b"
    expect refusal(api.set_source("till", june(2) + 1us, june(8))) == "outside_source: a"
    expect refusal(api.set_source("till", june(1))) == "source_needed: old"
    expect refusal(api.set_source("app", june(1), june(2))) == "source_needed: old"
    expect owner().get("/sources").body == listed

    stored(api.set_source("till", june(2), june(9)))
    stored(api.upload("old", [pizzas(june(1), 1), pizzas(june(10), 1)]))
    stored(api.set_source("app", june(1), june(10) - 1us))
  })
}

type Clash = span_and_plain_upload | span_and_stretch | removal_and_stretch

test "of a change to a source and an upload that are at odds and sent at once, just one is kept" {
  clash = each(Clash.all)
  with_server(() => {
    pizzeria.add_till()
    statuses = simulate(only: [], () => tasks.map_index(2, at => {
      reply = match (clash, at) {
        (:span_and_plain_upload, 0) => api.set_source("app", june(1))
        (:span_and_plain_upload, _) => api.upload("a", [pizzas(june(2), 1)])
        (:span_and_stretch, 0) => api.set_source("till", june(2), june(3))
        (:removal_and_stretch, 0) => owner().delete("/sources/till")
        else => api.upload("a", [], Covering("till", june(2), june(5)))
      }

      reply.status()
    }))

    refused = if clash is :removal_and_stretch { 409 } else { 422 }
    expect statuses == if upload_names().is_empty() { [204, 422] } else { [refused, 204] }
  })
}

test "sources and uploads are refused just if they disagree, and the report has what's left" (
  steps: [([SourceAction; 3], Action); 10],
) {
  set_time_limit(5m)
  with_server(() => {
    var model = Model()
    for day in 1..=5 {
      model.act(:count(When { day, nudge: :exactly }, [9, 8, 7, 6], none))
    }

    model.act_on_source(:set_source(:till, When { day: 2, nudge: :exactly }, none))

    for (on_sources, action) in steps {
      for one in on_sources { model.act_on_source(one) }
      model.act(action)
    }

    model.check_every_report()
  })
}
