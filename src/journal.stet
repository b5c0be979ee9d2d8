// What cooks write down.
import json { Json }
import ./amounts { Line, Name, Price, Quantity, Yield }

// The cost is for the whole quantity, as on an invoice.
pub data Purchase { item: Name, quantity: Yield, cost: Price }

pub fn Purchase.line(self) -> Line { Line { item: @item, quantity: @quantity } }

pub data Delivery { at: Moment, lines: List<Purchase> }
pub Delivery is Json

// `used` is what really went in. It's empty if the cook followed the recipe.
pub data Batch { at: Moment, item: Name, made: Quantity, used: List<Line> = [] }
pub Batch is Json

pub type Reason = Text where it.char_count() <= 500

pub data Waste { at: Moment, lines: List<Line>, reason: Reason? = none }
pub Waste is Json

// An item that has no line wasn't counted.
pub data Count { at: Moment, lines: List<Line> }
pub Count is Json
