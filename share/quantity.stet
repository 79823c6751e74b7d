// How many laptops one booking is for.
pub const max_laptops = 4
pub const limits = "a whole number from 1 to {max_laptops}"

pub type Count = Int where 1 <= it <= max_laptops

// A Count as it's typed or sent. If a call took a plain Count, it would refuse 1.5 without giving
// the limits.
pub data Quantity { count: Count }

pub const one_laptop = Quantity { count: 1 }

pub Quantity is Shown {
  fn text(self) -> Text { "{@count}" }
}

pub Quantity is FromText {
  is_number = true
  misfit = "must be {limits}"

  fn read(text: Str) -> Quantity? { Quantity { count: try Count.of(try text.to_int()) } }
}

expect ["1", "4"].map(it => Quantity.read(it)?.count) == [1, 4]
expect ["0", "5", "-1", "1.5", "", "two"].all(it => Quantity.read(it) is none)
