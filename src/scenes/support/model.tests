// A plain copy of all that the server was told, to check its SQL against. The server loads only
// what a report needs, with like sales added up. The model gives the proved report.build every
// record and sale as it was sent, so the two have to agree to the byte.
import json
import server/scenarios { Reply, kill, start }
import /src/amounts { Line, Money, Price, Quantity, Yield }
import /src/catalog { Catalog, Item, Stocked }
import /src/coverage { Coverage, Source, Stretch }
import /src/journal { Batch, Count, Delivery, Purchase, Waste }
import /src/menu { Served, UsedRecipes, Version }
import /src/periods { History }
import /src/recipes { Recipe }
import /src/report
import ./api { Covering, Lines, Prep, Sale }
import ./harness { execute, owner }
import ./replies { created }
import ./times { evening }

pub type Food = tomato | cheese | sauce | dip
pub type Meal = pizza | salad | side
type Raw = tomato | cheese
type Prepared = sauce | dip
pub type Slot = first | second
type Some = Int where 1 <= it <= 99

// There are few times, so that things often happen together, or a microsecond apart.
type Day = Int where 1 <= it <= 5
pub type Nudge = exactly | just_before | just_after
pub data When { day: Day, nudge: Nudge }

pub fn When.time(self) -> Moment {
  match @nudge {
    :exactly => evening(@day)
    :just_before => evening(@day) - 1us
    :just_after => evening(@day) + 1us
  }
}

expect json.encode(When { day: 1, nudge: :just_after }.time()).contains("00.000001")

pub data Order { when: When, meal: Meal, servings: Some, extras: [Meal?; 2], leaves_out: [Bool; 2] }

pub type Action =
  | count(When, [Some; 4], skipped: Food?)
  | deliver(When, Raw, Some, cost: Some?)
  | deliver_both(When, Some, cost: Some?)
  | make(When, Prepared, made: Some?, used: Some?)
  | bin(When, Food, Some?)
  | remove_record(u8)
  | upload(Slot, [Order; 3])
  | remove_upload(Slot)
  | change_dish(Meal, When, Food, Food, Some, replace_later: Bool)
  | correct_dip(has_sauce: Bool, Some)
  | stock(Food, from: When?, until: When?)

pub type Channel = till | app
type Shift = first | second | third | fourth  // The first two are the slots' names too.

// A covering upload's sale is at the end of its stretch, unless it strays.
pub type SourceAction =
  | set_source(Channel, from: When, until: When?)
  | remove_source(Channel)
  | cover(Shift, Channel, When, When, Order?, strays: Bool)
  | cover_day(Shift, Channel, Day, Order?)

type Record = count(Count) | delivery(Delivery) | batch(Batch) | waste(Waste)

fn Record.at(self) -> Moment {
  match self {
    :count(count) => count.at
    :delivery(delivery) => delivery.at
    :batch(batch) => batch.at
    :waste(waste) => waste.at
  }
}

pub type Model {
  known: Catalog = Catalog { items: Map() },
  dishes: Map<Text, List<Version>> = Map(),  // with all of their recipes
  records: Map<Int, Record> = Map(),
  uploads: Map<Text, List<Sale>> = Map(),
  sources: Map<Text, Source> = Map(),
  covered: Map<Text, Stretch> = Map(),  // by the upload's name
}

fn line(item: Str, quantity: Int) -> Line { Line { item, quantity: Quantity(quantity) } }

fn pairs(lines: [Line]) -> Lines { lines.map(one => (Text(one.item), one.quantity)) }

fn prep(recipe: Recipe) -> Prep { Prep { makes: recipe.makes, lines: pairs(recipe.lines) } }

// The server lists items and dishes by name.
pub fn Model.new() -> Model {
  var model = Model {}
  for item in [
    Item { name: "cheese", unit: "kg" },
    Item { name: "tomato", unit: "kg" },
    Item { name: "sauce", unit: "l", recipe: Recipe { makes: 3, lines: [line("tomato", 7)] } },
    Item {
      name: "dip",
      unit: "l",
      recipe: Recipe { makes: 2, lines: [line("cheese", 1), line("sauce", 1)] },
    },
  ] {
    created(api.add_item(item.name, item.unit, item.recipe.map(recipe => prep(recipe))))
    model.known.items[item.name] = item
  }

  for (name, main_item, other) in [
    ("pizza", "sauce", "cheese"),
    ("salad", "tomato", "cheese"),
    ("side", "dip", "tomato"),
  ] {
    lines: List<Line> = [line(main_item, 2), line(other, 1)]
    created(api.add_dish(name, pairs(lines)))
    model.dishes[name] = [Version { from: Moment.epoch(), lines }]
  }

  model
}

fn Model.recipe_at(self, dish: Str, at: Moment) -> List<Line> {
  started = @dishes[dish].filter(version => version.from <= at)
  (started.max_by(version => version.from) else panic("the first is from 1970")).lines
}

// ## Stocked spans

// Each time that the kitchen had some of an item.
fn Model.had(self) -> List<(Text, Moment)> {
  var found = List<(Text, Moment)>()
  for _, record in @records {
    lines = match record {
      :count(count) => count.lines
      :waste(waste) => waste.lines
      :delivery(delivery) => delivery.lines.map(one => line(one.item, 1))
      :batch(batch) => {
        by_recipe = batch.used.is_empty() and batch.made > 0
        [Line { item: batch.item, quantity: batch.made }]
          + if by_recipe { @made_from(batch.item) } else { batch.used }
      }
    }

    for one in lines.filter(one => one.quantity > 0) { found.push((one.item, record.at())) }
  }

  for served in @served() {
    for one in @recipe_at(served.dish, served.at) {
      if not served.without.has(one.item) { found.push((one.item, served.at)) }
    }
  }

  found
}

fn Model.made_from(self, item: Str) -> List<Line> {
  if @known.items[item].recipe is some(recipe) { recipe.lines } else { [] }
}

fn Model.is_too_early(self, item: Str, at: Moment) -> Bool {
  at < (@known.items[item].stocked.from else at)
    or @made_from(item).any(one => @is_too_early(one.item, at))
}

fn Model.contradicts_a_span(self) -> Bool {
  @had()
    .any(((item, at)) => @is_too_early(item, at) or at > (@known.items[item].stocked.until else at))
}

// ## Sources

// Every time that a `When` can be, and so some moment of any stretch between two of them.
fn all_times() -> List<Moment> {
  List
    .filled_by(5, at => at + 1)
    .flat_map(day => Nudge.all.map(nudge => When { day, nudge }.time()))
}

fn is_within(at: Moment, from: Moment, end: Moment?) -> Bool { from < at and at <= (end else at) }

fn moments_of(stretch: Stretch) -> List<Moment> {
  all_times().filter(at => is_within(at, stretch.from, stretch.to))
}

// The code of the first rule about sources that an upload breaks.
fn Model.fault_of(self, name: Text) -> Text? {
  times = @uploads[name].map(sale => sale.at)
  stretch = @covered.get(name) else {
    is_due = @sources.any((_, source) => times.any(at => is_within(at, source.from, source.until)))
    return if is_due { "source_needed" } else { none }
  }

  source = @sources.get(stretch.source) else return "unknown_source"
  if times.any(at => not moments_of(stretch).has(at)) { return "outside_upload" }
  if moments_of(stretch).any(at => not is_within(at, source.from, source.until)) {
    return "outside_source"
  }

  if @overlapping(name).is_empty() { none } else { "overlap" }
}

// The other uploads that cover any of the same moments, earliest first.
fn Model.overlapping(self, name: Text) -> List<Text> {
  own = @covered[name]
  found = @covered.keys().filter(other => {
    other != name
      and @covered[other].source == own.source
      and moments_of(@covered[other]).any(at => moments_of(own).has(at))
  })

  found.sorted_by(other => @covered[other].from)
}

// ## Telling the server

// The server has to refuse a change if it would put an upload at fault or contradict a span, and
// otherwise accept it.
fn Model.settle(edit self, reply: Reply, status: Int, change: fn(edit Model)) {
  var changed = copy self
  change(edit changed)
  at_fault = changed.uploads.keys().filter(name => changed.fault_of(name) is not none)
  if not at_fault.is_empty() {
    (code, named) = (reply.text_at("code"), reply.text_at("name"))
    expect reply.status() == if code == "overlap" { 409 } else { 422 }
    if changed.sources != @sources {
      expect changed.fault_of(named) == code
    } else {
      sent = at_fault.first_where(name => changed.covered.get(name) != @covered.get(name))
        else at_fault[0]
      expect changed.fault_of(sent) == code
      if code == "overlap" { expect named == changed.overlapping(sent)[0] }
    }
  } else if changed.contradicts_a_span() {
    expect reply.status() == 422 and reply.text_at("code").ends_with("_stocked")
  } else {
    expect reply.status() == status
    self = changed
  }
}

fn Model.record(edit self, record: Record) {
  reply = match record {
    :count(count) => api.count(count.at, pairs(count.lines))
    :delivery(delivery) => {
      api.deliver(delivery.at, delivery.lines.map(one => (Text(one.item), one.quantity, one.cost)))
    }
    :batch(batch) => api.make_batch(batch.at, batch.item, batch.made, pairs(batch.used))
    :waste(waste) => api.waste(waste.at, pairs(waste.lines))
  }

  if record is :count(count) and @counts().any(((_, other)) => other.at == count.at) {
    expect reply.status() == 409
    return
  }

  id = if reply.status() == 201 { reply.int_at("id") } else { 0 }
  @settle(reply, 201, model => model.records[id] = record)
}

fn Model.upload(edit self, name: Str, sales: List<Sale>, covers: Stretch? = none) {
  covering = covers.map(stretch => Covering(stretch.source, stretch.from, stretch.to))
  @settle(api.upload(name, sales, covering), 204, model => {
    model.uploads[name] = sales
    model.covered.swap_remove(name)
    if covers is some(stretch) { model.covered[name] = stretch }
  })
}

fn Model.sale(self, order: Order) -> Sale {
  at = order.when.time()
  var without = List<Text>()
  for index, needed in @recipe_at(order.meal.name, at) {
    if order.leaves_out[index] { without.push(needed.item) }
  }

  extras = order.extras.filter_map(extra => extra.map(meal => Text(meal.name)))
  Sale { at, dish: order.meal.name, servings: order.servings, extras, without }
}

fn purchase(item: Str, quantity: Int, cost: Some?) -> Purchase {
  Purchase { item, quantity: Yield(quantity), cost: Price(cost else 0) }
}

pub fn Model.act(edit self, action: Action) {
  match action {
    :count(when, amounts, skipped) => {
      counted = Food.all.filter(food => skipped != food)
      lines = counted.map(food => line(food.name, amounts[Int(food)] - 1))
      @record(:count(Count { at: when.time(), lines }))
    }
    :deliver(when, raw, quantity, cost) => {
      @record(:delivery(Delivery { at: when.time(), lines: [purchase(raw.name, quantity, cost)] }))
    }
    :deliver_both(when, quantity, cost) => {
      lines: List<Purchase> = [purchase("tomato", quantity, cost), purchase("cheese", 1, quantity)]
      @record(:delivery(Delivery { at: when.time(), lines }))
    }
    :make(when, prepared, made, used) => {
      recipe = @known.items[prepared.name].recipe else panic("it's prepared")
      var batch = Batch { at: when.time(), item: prepared.name, made: Quantity(made else 0) }
      if used is some(amount) {
        batch.used = recipe.lines.map(one => line(one.item, amount - 1))
      }

      @record(:batch(batch))
    }
    :bin(when, food, amount) => {
      @record(:waste(Waste { at: when.time(), lines: [line(food.name, amount else 0)] }))
    }
    :remove_record(index) => if not @records.is_empty() {
      id = @records.keys()[Int(index) % @records.size]
      expect owner().delete("/records/{id}").status() == 204
      @records.retain((other, _) => other != id)
    }
    :upload(slot, orders) => @upload(slot.name, orders.map(order => @sale(order)))
    :remove_upload(slot) => {
      expect owner().delete("/sales/{slot.name}").status()
        == if @uploads.has(slot.name) { 204 } else { 404 }
      @uploads.swap_remove(slot.name)
      @covered.swap_remove(slot.name)
    }
    :change_dish(meal, when, food, other, quantity, replace_later) => {
      var version = Version { from: when.time(), lines: [line(food.name, quantity)] }
      if other != food { version.lines.push(line(other.name, 1)) }
      reply = api.change_recipe(meal.name, version.from, pairs(version.lines), replace_later)
      @settle(reply, 204, model => {
        edit versions = model.dishes[meal.name]
        earlier = versions.filter(saved => saved.from < version.from)
        later = versions.filter(saved => saved.from > version.from and not replace_later)
        versions = earlier + [version] + later
      })
    }
    :correct_dip(has_sauce, makes) => {
      recipe = Recipe {
        makes: Yield(makes),
        lines: [line(if has_sauce { "sauce" } else { "cheese" }, 5)],
      }

      reply = api.correct_recipe("dip", prep(recipe))
      @settle(reply, 204, model => model.known.items["dip"].recipe = recipe)
    }
    :stock(food, from, until) => {
      stocked = Stocked {
        from: from.map(when => when.time()),
        until: until.map(when => when.time()),
      }

      reply = api.set_stocked(food.name, stocked.from, stocked.until)
      if stocked.from is some(first) and stocked.until is some(last) and last < first {
        expect reply.status() == 400
      } else {
        @settle(reply, 204, model => model.known.items[food.name].stocked = stocked)
      }
    }
  }
}

pub fn Model.act_on_source(edit self, action: SourceAction) {
  match action {
    :set_source(channel, from, until) => {
      source = Source {
        name: channel.name,
        from: from.time(),
        until: until.map(when => when.time()),
      }

      reply = api.set_source(source.name, source.from, source.until)
      if source.until is some(last) and last <= source.from {
        expect reply.status() == 400
      } else {
        @settle(reply, 204, model => model.sources[source.name] = source)
      }
    }
    :remove_source(channel) => {
      status = owner().delete("/sources/{channel.name}").status()
      if @covered.any((_, stretch) => stretch.source == channel.name) {
        expect status == 409
      } else {
        expect status == if @sources.swap_remove(channel.name) is none { 404 } else { 204 }
      }
    }
    :cover(shift, channel, one, other, order, strays) => if one != other {
      (start, end) = if one.time() < other.time() { (one, other) } else { (other, one) }
      var sales = List<Sale>()
      if order is some(drawn) {
        sales.push(@sale(Order { ..drawn, when: if strays { drawn.when } else { end } }))
      }

      @upload(shift.name, sales, Stretch {
        source: channel.name,
        from: start.time(),
        to: end.time(),
      })
    }
    :cover_day(shift, channel, day, order) => {
      (one, next) = (When { day, nudge: :exactly }, When { day: day % 5 + 1, nudge: :exactly })
      @act_on_source(:cover(shift, channel, one, next, order, false))
    }
  }
}

// Saves these spans unchecked, as an early build could, and upgrades from that build. The server
// has to drop each end of a span that's contradicted, and keep the others.
pub fn Model.upgrade_with(edit self, spans: [(When, When); 4]) {
  kill()
  for _, edit item in @known.items { item.stocked = Stocked {} }
  for food in Food.all {
    (one, other) = spans[Int(food)]
    (from, until) = (min(one.time(), other.time()), max(one.time(), other.time()))
    execute(
      "update item set stocked_from = {from}, stocked_until = {until} where name = {food.name}"
    )

    @known.items[food.name].stocked.from = from
    if @contradicts_a_span() { @known.items[food.name].stocked.from = none }
    @known.items[food.name].stocked.until = until
    if @contradicts_a_span() { @known.items[food.name].stocked.until = none }
  }

  execute("delete from st_step where name = 'drop_false_spans'")
  start([])

  listed = owner().get("/items")
  for at, item in @known.items.values().sorted_by(item => item.name) {
    expect listed.json_at("items.{at}.stocked") == json.encode(item.stocked)
  }
}

// Makes each recipe unreadable unless a sale between these times uses it, by giving its lines more
// than a Quantity can hold. So a request fails if it loads any other.
pub fn Model.spoil_recipes_but_for(self, orders: [Order], from: Moment, to: Moment) {
  execute("update dish_line set quantity = quantity % 2000000 + 2000000")
  for sale in orders.map(order => @sale(order)).filter(sale => from < sale.at <= to) {
    for dish in sale.extras + [sale.dish] {
      start = @dishes[dish].map(version => version.from).filter(at => at <= sale.at).max()
      execute("""
        update dish_line set quantity = quantity % 2000000 where dish = {dish} and starts_at = {start}
        """)
    }
  }
}

// ## Asking it

// With their ids, in order of time.
fn Model.counts(self) -> List<(Int, Count)> {
  found =
    @records.filter_map((id, record) => if record is :count(count) { (id, count) } else { none })
  found.sorted_by(((_, count)) => count.at)
}

fn Model.served(self) -> List<Served> {
  @uploads.values().flat_map(sales => sales).flat_map(sale => {
    itself = Served { at: sale.at, dish: sale.dish, servings: sale.servings, without: sale.without }
    sale.extras.map(dish => Served { at: sale.at, dish, servings: sale.servings }) + [itself]
  })
}

fn Model.report(self, opening: Count, closing: Count) -> Text {
  // The trend's counts, as NOTES.md gives them.
  recent = @counts().map(((_, count)) => count).filter(count => {
    count.at <= closing.at and (count.at >= opening.at or closing.at - count.at <= 24h * 182)
  })

  var history = History { counts: recent.last_items(200), sales: @served() }
  history.recipes = UsedRecipes { by_dish: @dishes }
  history.coverage = Coverage { sources: @sources.values(), uploaded: @covered.values() }
  if opening.at < history.counts[0].at { history.counts.insert(0, opening) }

  for record in @records.values().sorted_by(record => record.at()) {
    match record {
      :count(_) => {}
      :delivery(delivery) => history.deliveries.push(delivery)
      :batch(batch) => history.batches.push(batch)
      :waste(waste) => history.waste.push(waste)
    }
  }

  json.encode(report.build(@known, history, opening, closing))
}

// Works the totals out from the entries as they're written, as the owner would with a calculator.
fn check_totals(reply: Reply) {
  var used: Money? = 0, waste: Money? = 0, gap: Money? = 0, loss: Money? = 0
  var unpriced = List<Text>()
  for list in ["gaps", "unknown"] {
    for at in 0..reply.int_at("{list}.size") {
      entry = "{list}.{at}"
      if reply.json_at("{entry}.unit_cost") == "null" {
        expect reply.json_at("{entry}.used_cost") == "null"
        unpriced.push(reply.text_at("{entry}.ingredient"))
        continue
      }

      used = plus(used, Money.read(reply.json_at("{entry}.used_cost")))
      waste = plus(waste, Money.read(reply.json_at("{entry}.waste_cost")))
      gap_cost = reply.json_at("{entry}.gap_cost")
      gap = plus(gap, Money.read(gap_cost))
      if not gap_cost.starts_with("-") { loss = plus(loss, Money.read(gap_cost)) }
    }
  }

  for (name, sum) in [("used", used), ("waste", waste), ("gap", gap), ("loss", loss)] {
    expect reply.json_at("totals.{name}_cost") == (sum.map(known => known.text()) else "null")
  }

  expect reply.json_at("totals.unpriced") == json.encode(unpriced.sorted())
}

fn plus(sum: Money?, cost: Money?) -> Money? { (try sum) + (try cost) }

// The counts are given by their positions.
pub fn Model.check_report(self, first: Int, last: Int) {
  counts = @counts()
  ((opening_id, opening), (closing_id, closing)) = (counts[first], counts[last])
  var wanted = List<Text>()
  if first < last - 1 { wanted.push("opening={opening_id}") }
  if last < counts.size - 1 { wanted.push("closing={closing_id}") }
  reply = owner().get("/report?{wanted.join("&")}")
  expect reply.body == @report(opening, closing)
  check_totals(reply)
}

pub fn Model.check_every_report(self) {
  for last in 0..@counts().size {
    for first in 0..last { @check_report(first, last) }
  }
}

// ## Long runs of counts

// Counts the shelves at each of these times, with a delivery and sales at that very moment. The
// amounts vary, so that a period that's left out changes the trends.
pub fn Model.trade(edit self, times: [Moment]) {
  var sales = List<Sale>(), tomato = 100_000
  for index, at in times {
    servings = 1 + index * index % 17
    sales.push(Sale { at, dish: "salad", servings })
    tomato -= 3 * servings + index % 5
    if index % 50 < 3 {
      @record(:delivery(Delivery { at, lines: [purchase("tomato", 9, 1 + index % 7)] }))
    }

    lines = Food.all.map(food => line(food.name, if food is :tomato { tomato } else { 0 }))
    @record(:count(Count { at, lines }))
  }

  @upload("all", sales)
}
