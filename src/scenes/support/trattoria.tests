// A kitchen for scenes that need a sauce or an extra.
import ./api { Prep }
import ./replies { created }

// A liter of sauce holds 2 kg of tomato.
pub fn add_items() {
  created(api.add_item("tomato"))
  created(api.add_item("cheese"))
  created(api.add_item("sauce", "l", Prep { makes: 3, lines: [("tomato", 6)] }))
}

pub fn add_menu() {
  add_items()
  created(api.add_dish("pizza", [("sauce", 0.1), ("cheese", 0.2)]))
  created(api.add_dish("salad", [("tomato", 0.3)]))
  created(api.add_dish("extra cheese", [("cheese", 0.05)]))
}
