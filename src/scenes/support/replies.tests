// What scenes read from the server's replies.
import server/scenarios { Reply }
import ./harness { owner }

// ## Statuses
// Each of these fails the scene if the reply has another.

pub fn created(reply: Reply) { expect reply.status() == 201 }

pub fn stored(reply: Reply) { expect reply.status() == 204 }

pub fn id_of(reply: Reply) -> Int {
  created(reply)
  reply.int_at("id")
}

// A refusal's code and the name that it's about.
pub fn refusal(reply: Reply, status: Int = 422) -> Text {
  expect reply.status() == status
  "{reply.text_at("code")}: {reply.text_at("name")}"
}

// ## Lists

// The path of each item in one of the reply's lists.
pub fn paths_in(reply: Reply, list: Str) -> List<Text> {
  List.filled_by(reply.int_at("{list}.size"), at => "{list}.{at}")
}

// As they're listed.
pub fn upload_names() -> List<Text> {
  listed = owner().get("/sales")
  paths_in(listed, "items").map(upload => listed.text_at("{upload}.name"))
}

// ## Reports

// The path of an ingredient's entry, in whichever list has it.
pub fn entry_of(report: Reply, ingredient: Str) -> Text {
  entries = paths_in(report, "gaps") + paths_in(report, "unknown")
  entries.first_where(entry => report.text_at("{entry}.ingredient") == ingredient)
    else panic("every ingredient is listed")
}

// A field of an ingredient's entry in the latest report, such as "amounts.gap".
pub fn figure(ingredient: Str, field: Str) -> Text {
  found = owner().get("/report")
  found.json_at("{entry_of(found, ingredient)}.{field}")
}

pub fn first_gap(query: Str = "") -> Text {
  found = owner().get("/report?{query}")
  expected = found.json_at("gaps.0.amounts.expected")
  gap = found.json_at("gaps.0.amounts.gap")
  "expected {expected}, gap {gap}, cost {found.json_at("gaps.0.gap_cost")}"
}

// Each as its source and two days of the month, such as "till 05-06".
pub fn missing_sales() -> List<Text> {
  found = owner().get("/report")
  paths_in(found, "missing_sales").map(entry => {
    days = ["from", "to"].map(end => Text(found.text_at("{entry}.{end}")[8..10]))
    "{found.text_at("{entry}.source")} {days.join("-")}"
  })
}
