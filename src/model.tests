// A plain copy of all that the server was told, to check its SQL against. The server loads only
// what a report needs, with like sales added up. The model gives the proved report.build every
// record and sale as it was sent, so the two have to agree to the byte.
import json
import ./amounts { Line, Price, Quantity, Yield }
import ./catalog { Catalog, Item, Stocked }
import ./journal { Batch, Count, Delivery, Purchase, Waste }
import ./menu { Dish, Menu, Served, Version }
import ./periods { History }
import ./recipes { Recipe }
import ./report
import ./scenes { add, evening, owner }

pub type Food = tomato | cheese | sauce | dip
pub type Meal = pizza | salad | side
type Raw = tomato | cheese
type Prepared = sauce | dip
type Slot = first | second
type Some = Int where 1 <= it <= 99

// There are few times, so that things often happen together, or a microsecond apart.
type Day = Int where 1 <= it <= 5
pub type Nudge = exactly | just_before | just_after
pub data When { day: Day, nudge: Nudge }

pub fn When.time(self) -> Moment {
  match @nudge {
    :exactly => evening(@day)
    :just_before => evening(@day) - 1us
    :just_after => evening(@day) + 1us
  }
}

expect json.encode(When { day: 1, nudge: :just_after }.time()).contains("00.000001")

data Order { when: When, meal: Meal, servings: Some, extras: [Meal?; 2], leaves_out: [Bool; 2] }

pub type Action =
  | count(When, [Some; 4], skipped: Food?)
  | deliver(When, Raw, Some, cost: Some?)
  | deliver_both(When, Some, cost: Some?)
  | make(When, Prepared, made: Some?, used: Some?)
  | bin(When, Food, Some?)
  | remove_record(u8)
  | upload(Slot, [Order; 3])
  | remove_upload(Slot)
  | change_dish(Meal, When, Food, Food, Some)
  | correct_dip(has_sauce: Bool, Some)

type Record = count(Count) | delivery(Delivery) | batch(Batch) | waste(Waste)

fn Record.at(self) -> Moment {
  match self {
    :count(count) => count.at
    :delivery(delivery) => delivery.at
    :batch(batch) => batch.at
    :waste(waste) => waste.at
  }
}

data Sale is json.Json {
  at: Moment,
  dish: Text,
  servings: Size,
  extras: List<Text> = [],
  without: List<Text> = [],
}

pub type Model {
  known: Catalog = Catalog { items: Map() },
  dishes: Menu = Map(),
  records: Map<Int, Record> = Map(),
  uploads: Map<Text, List<Sale>> = Map(),
}

fn line(item: Str, quantity: Int) -> Line { Line { item, quantity: Quantity(quantity) } }

// The server lists items and dishes by name.
pub fn Model.new() -> Model {
  var model = Model {}
  for item in [
    Item { name: "cheese", unit: "kg" },
    Item { name: "tomato", unit: "kg" },
    Item { name: "sauce", unit: "l", recipe: Recipe { makes: 3, lines: [line("tomato", 7)] } },
    Item {
      name: "dip",
      unit: "l",
      recipe: Recipe { makes: 2, lines: [line("cheese", 1), line("sauce", 1)] },
    },
  ] {
    var body = json.object().put("name", item.name).put("unit", item.unit)
    if item.recipe is some(recipe) { body = body.put("recipe", recipe) }
    _ = add("/items", body.finish())
    model.known.items[item.name] = item
  }

  for (name, main_item, other) in [
    ("pizza", "sauce", "cheese"),
    ("salad", "tomato", "cheese"),
    ("side", "dip", "tomato"),
  ] {
    lines: List<Line> = [line(main_item, 2), line(other, 1)]
    _ = add("/dishes", json.object().put("name", name).put("lines", lines).finish())
    model.dishes[name] = Dish { name, recipes: [Version { from: Moment.epoch(), lines }] }
  }

  model
}

fn Model.recipe_at(self, dish: Str, at: Moment) -> List<Line> {
  started = @dishes[dish].recipes.filter(version => version.from <= at)
  (started.max_by(version => version.from) else panic("the first is from 1970")).lines
}

// ## Telling the server

fn Model.record(edit self, record: Record) {
  reply = match record {
    :count(count) => owner().post("/counts", json.encode(count))
    :delivery(delivery) => owner().post("/deliveries", json.encode(delivery))
    :batch(batch) => owner().post("/batches", json.encode(batch))
    :waste(waste) => owner().post("/waste", json.encode(waste))
  }

  if record is :count(count) and @counts().any(((_, other)) => other.at == count.at) {
    expect reply.status() == 409
    return
  }

  expect reply.status() == 201
  @records[reply.int_at("id")] = record
}

fn Model.upload(edit self, name: Str, sales: List<Sale>) {
  expect owner().put("/sales/{name}", json.object().put("sales", sales).finish()).status() == 204
  @uploads[name] = sales
}

fn Model.sale(self, order: Order) -> Sale {
  at = order.when.time()
  var without = List<Text>()
  for index, needed in @recipe_at(order.meal.name, at) {
    if order.leaves_out[index] { without.push(needed.item) }
  }

  extras = order.extras.filter_map(extra => extra.map(meal => Text(meal.name)))
  Sale { at, dish: order.meal.name, servings: order.servings, extras, without }
}

fn purchase(item: Str, quantity: Int, cost: Some?) -> Purchase {
  Purchase { item, quantity: Yield(quantity), cost: Price(cost else 0) }
}

pub fn Model.act(edit self, action: Action) {
  match action {
    :count(when, amounts, skipped) => {
      counted = Food.all.filter(food => skipped != food)
      lines = counted.map(food => line(food.name, amounts[Int(food)] - 1))
      @record(:count(Count { at: when.time(), lines }))
    }
    :deliver(when, raw, quantity, cost) => {
      @record(:delivery(Delivery { at: when.time(), lines: [purchase(raw.name, quantity, cost)] }))
    }
    :deliver_both(when, quantity, cost) => {
      lines: List<Purchase> = [purchase("tomato", quantity, cost), purchase("cheese", 1, quantity)]
      @record(:delivery(Delivery { at: when.time(), lines }))
    }
    :make(when, prepared, made, used) => {
      recipe = @known.items[prepared.name].recipe else panic("it's prepared")
      var batch = Batch { at: when.time(), item: prepared.name, made: Quantity(made else 0) }
      if used is some(amount) {
        batch.used = recipe.lines.map(one => line(one.item, amount - 1))
      }

      @record(:batch(batch))
    }
    :bin(when, food, amount) => {
      @record(:waste(Waste { at: when.time(), lines: [line(food.name, amount else 0)] }))
    }
    :remove_record(index) => if not @records.is_empty() {
      id = @records.keys()[Int(index) % @records.size]
      expect owner().delete("/records/{id}").status() == 204
      @records.retain((other, _) => other != id)
    }
    :upload(slot, orders) => @upload(slot.name, orders.map(order => @sale(order)))
    :remove_upload(slot) => {
      expect owner().delete("/sales/{slot.name}").status()
        == if @uploads.has(slot.name) { 204 } else { 404 }
      @uploads.swap_remove(slot.name)
    }
    :change_dish(meal, when, food, other, quantity) => {
      var version = Version { from: when.time(), lines: [line(food.name, quantity)] }
      if other != food { version.lines.push(line(other.name, 1)) }
      expect owner().put("/dishes/{meal.name}/recipe", json.encode(version)).status() == 204
      edit versions = @dishes[meal.name].recipes
      versions = versions.filter(earlier => earlier.from < version.from) + [version]
    }
    :correct_dip(has_sauce, makes) => {
      recipe = Recipe {
        makes: Yield(makes),
        lines: [line(if has_sauce { "sauce" } else { "cheese" }, 5)],
      }

      expect owner().put("/items/dip/recipe", json.encode(recipe)).status() == 204
      @known.items["dip"].recipe = recipe
    }
  }
}

// ## Asking it

// With their ids, in order of time.
fn Model.counts(self) -> List<(Int, Count)> {
  found =
    @records.filter_map((id, record) => if record is :count(count) { (id, count) } else { none })
  found.sorted_by(((_, count)) => count.at)
}

fn Model.served(self) -> List<Served> {
  @uploads.values().flat_map(sales => sales).flat_map(sale => {
    itself = Served { at: sale.at, dish: sale.dish, servings: sale.servings, without: sale.without }
    sale.extras.map(dish => Served { at: sale.at, dish, servings: sale.servings }) + [itself]
  })
}

fn Model.report(self, opening: Count, closing: Count) -> Text {
  // The trend's counts, as NOTES.md gives them.
  recent = @counts().map(((_, count)) => count).filter(count => {
    count.at <= closing.at and (count.at >= opening.at or closing.at - count.at <= 24h * 182)
  })

  var history = History { counts: recent.last_items(200), sales: @served() }
  if opening.at < history.counts[0].at { history.counts.insert(0, opening) }

  for record in @records.values().sorted_by(record => record.at()) {
    match record {
      :count(_) => {}
      :delivery(delivery) => history.deliveries.push(delivery)
      :batch(batch) => history.batches.push(batch)
      :waste(waste) => history.waste.push(waste)
    }
  }

  json.encode(report.build(@known, @dishes, history, opening, closing))
}

// The counts are given by their positions.
pub fn Model.check_report(self, first: Int, last: Int) {
  counts = @counts()
  ((opening_id, opening), (closing_id, closing)) = (counts[first], counts[last])
  var wanted = List<Text>()
  if first < last - 1 { wanted.push("opening={opening_id}") }
  if last < counts.size - 1 { wanted.push("closing={closing_id}") }
  expect owner().get("/report?{wanted.join("&")}").body == @report(opening, closing)
}

pub fn Model.check_every_report(self) {
  for last in 0..@counts().size {
    for first in 0..last { @check_report(first, last) }
  }
}

// ## Long runs of counts

// Counts the shelves at each of these times, with a delivery and sales at that very moment. The
// amounts vary, so that a period that's left out changes the trends.
pub fn Model.trade(edit self, times: [Moment]) {
  var sales = List<Sale>(), tomato = 100_000
  for index, at in times {
    servings = 1 + index * index % 17
    sales.push(Sale { at, dish: "salad", servings })
    tomato -= 3 * servings + index % 5
    if index % 50 < 3 {
      @record(:delivery(Delivery { at, lines: [purchase("tomato", 9, 1 + index % 7)] }))
    }

    lines = Food.all.map(food => line(food.name, if food is :tomato { tomato } else { 0 }))
    @record(:count(Count { at, lines }))
  }

  @upload("all", sales)
}
