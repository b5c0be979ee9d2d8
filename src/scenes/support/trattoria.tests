// A kitchen for scenes that need a sauce or an extra.
import ./api { Prep }
import ./replies { created }

// A liter of sauce holds 2 kg of tomato.
pub fn add_items() {
  created(api.add_item("tomato"))
  created(api.add_item("cheese"))
  created(api.add_item("sauce", "l", Prep { makes: 3, lines: [("tomato", 6)] }))
}

pub fn add_menu() {
  add_items()
  created(api.add_dish("pizza", [("sauce", 0.1), ("cheese", 0.2)]))
  created(api.add_dish("salad", [("tomato", 0.3)]))
  created(api.add_dish("extra cheese", [("cheese", 0.05)]))
}

// These bodies are written out, for scenes that spoil them or have someone else send them.
pub const delivery_body: Str =
  `{"at":"2027-02-02T08:00:00Z","lines":[{"item":"tomato","quantity":20,"cost":50}]}`

pub const upload_body: Str = `{"sales":[{"at":"2027-02-03T19:00:00Z","dish":"pizza","servings":4,"extras":["extra cheese"],"without":["sauce"]}]}`
