// What the truck can bring, and the room that a counter has for it. Goods come in packs, and a meal
// takes one pack of each ingredient.

pub type Dollars = Decimal(2)

// `capacity` is in slots.
pub table Storage | capacity: Int {
  shelf           | 300
  freezer         | 150
}

// A pack takes `slots` of its storage, and can be sold for `keeps_days`, counting the truck's day.
pub table Good    | storage: Storage | slots: Int | keeps_days: Int | cost: Dollars | price: Dollars {
  bread           | :shelf           | 2          | 6               | 3.00          | 7.00
  flour           | :shelf           | 1          | 120             | 2.00          | 3.50
  milk            | :shelf           | 2          | 9               | 2.50          | 6.00
  milk_powder     | :shelf           | 1          | 180             | 3.50          | 5.00
  eggs            | :shelf           | 1          | 21              | 4.50          | 8.50
  cheese          | :shelf           | 1          | 35              | 5.00          | 9.00
  lettuce         | :shelf           | 2          | 7               | 2.00          | 6.00
  tomatoes        | :shelf           | 1          | 10              | 3.00          | 7.00
  potatoes        | :shelf           | 3          | 28              | 3.00          | 6.50
  onions          | :shelf           | 1          | 42              | 2.00          | 4.00
  pasta           | :shelf           | 1          | 365             | 1.50          | 3.50
  rice            | :shelf           | 1          | 365             | 2.00          | 4.00
  tea             | :shelf           | 1          | 365             | 3.00          | 5.50
  baked_beans     | :shelf           | 1          | 365             | 1.50          | 3.50
  tinned_beef     | :shelf           | 1          | 365             | 5.00          | 7.00
  tinned_tomatoes | :shelf           | 1          | 365             | 1.50          | 3.00
  tinned_peaches  | :shelf           | 1          | 365             | 2.50          | 5.00
  mince           | :freezer         | 1          | 84              | 8.00          | 14.00
  sausages        | :freezer         | 1          | 56              | 6.00          | 11.00
  bacon           | :freezer         | 1          | 56              | 6.00          | 10.50
  steak           | :freezer         | 2          | 112             | 14.00         | 26.00
  frozen_bread    | :freezer         | 2          | 84              | 3.50          | 6.00
  frozen_veg      | :freezer         | 1          | 180             | 3.00          | 5.00
  chips           | :freezer         | 2          | 180             | 3.00          | 7.00
  ice_cream       | :freezer         | 3          | 42              | 6.00          | 14.00
}

pub Good is Shown {
  fn text(self) -> Text { @name }
}

// JSON has a good by its name, even as an object's key.
pub Good is FromText {
  misfit = "must be a good in the catalog"
  fn read(text: Str) -> Good? { Good.from_name(text) }
}

// The name as it's written in a sentence.
pub fn Good.in_words(self) -> Text { @name.replace("_", " ") }

pub fn Good.slots_in(self, storage: Storage) -> Int {
  if @storage == storage { @slots } else { 0 }
}

claim every good: Good {
  0 < good.cost < good.price and good.slots > 0 and good.keeps_days > 0
}
