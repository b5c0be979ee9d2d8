// One helper for each request that scenes build. Each is sent by the owner, and returns the reply.
// To spoil a body, or to have someone else send it, a scene writes it out.
import json
import server/scenarios { Reply }
import /src/amounts { Line, Price, Quantity, Yield }
import ./harness { owner }

// Items, each with its quantity.
pub type Lines = List<(Text, Quantity)>

fn listed(lines: Lines) -> List<Line> { lines.map(((item, quantity)) => Line { item, quantity }) }

// ## Items

// How much a prepared item's recipe makes, and from what.
pub data Prep { makes: Yield, lines: Lines }

fn Prep.body(self) -> json.Writer {
  json.object().put("makes", @makes).put("lines", listed(@lines))
}

pub fn add_item(name: Str, unit: Str = "kg", recipe: Prep? = none) -> Reply {
  var body = json.object().put("name", name).put("unit", unit)
  if recipe is some(prep) { body = body.object("recipe", prep.body()) }
  owner().post("/items", body.finish())
}

pub fn correct_recipe(item: Str, recipe: Prep) -> Reply {
  owner().put("/items/{item.percent_encode()}/recipe", recipe.body().finish())
}

pub fn set_stocked(item: Str, from: Moment? = none, until: Moment? = none) -> Reply {
  var body = json.object()
  if from is some(first) { body = body.put("from", first) }
  if until is some(last) { body = body.put("until", last) }
  owner().put("/items/{item.percent_encode()}/stocked", body.finish())
}

// ## Dishes

pub fn add_dish(name: Str, lines: Lines) -> Reply {
  owner().post("/dishes", json.object().put("name", name).put("lines", listed(lines)).finish())
}

pub fn change_recipe(dish: Str, from: Moment, lines: Lines, replace_later: Bool? = none) -> Reply {
  var body = json.object().put("from", from).put("lines", listed(lines))
  if replace_later is some(given) { body = body.put("replace_later", given) }
  owner().put("/dishes/{dish.percent_encode()}/recipe", body.finish())
}

// ## Records

data Purchase is json.Json { item: Text, quantity: Yield, cost: Price }

pub fn deliver(at: Moment, bought: List<(Text, Yield, Price)>) -> Reply {
  lines = bought.map(((item, quantity, cost)) => Purchase { item, quantity, cost })
  owner().post("/deliveries", json.object().put("at", at).put("lines", lines).finish())
}

pub fn make_batch(at: Moment, item: Str, made: Quantity, used: Lines? = none) -> Reply {
  var body = json.object().put("at", at).put("item", item).put("made", made)
  if used is some(lines) { body = body.put("used", listed(lines)) }
  owner().post("/batches", body.finish())
}

pub fn waste(at: Moment, lines: Lines, reason: Str? = none) -> Reply {
  var body = json.object().put("at", at).put("lines", listed(lines))
  if reason is some(why) { body = body.put("reason", why) }
  owner().post("/waste", body.finish())
}

pub fn count(at: Moment, lines: Lines) -> Reply {
  owner().post("/counts", json.object().put("at", at).put("lines", listed(lines)).finish())
}

pub fn extend_count(id: Int, lines: Lines) -> Reply {
  owner().post("/counts/{id}/lines", json.object().put("lines", listed(lines)).finish())
}

// ## Sales

pub data Sale {
  at: Moment,
  dish: Text,
  servings: Size,
  extras: List<Text> = [],
  without: List<Text> = [],
}

pub Sale is json.Json

// The stretch for which an upload has all of a source's sales.
pub data Covering { source: Text, from: Moment, to: Moment }

pub fn Covering.new(source: Str, from: Moment, to: Moment) -> Covering {
  Covering { source, from, to }
}

pub fn upload(name: Str, sales: List<Sale>, covers: Covering? = none) -> Reply {
  var body = json.object().put("sales", sales)
  if covers is some(stretch) {
    body = body.put("source", stretch.source).put("from", stretch.from).put("to", stretch.to)
  }

  owner().put("/sales/{name.percent_encode()}", body.finish())
}

pub fn set_source(name: Str, from: Moment, until: Moment? = none) -> Reply {
  var body = json.object().put("from", from)
  if until is some(last) { body = body.put("until", last) }
  owner().put("/sources/{name.percent_encode()}", body.finish())
}
