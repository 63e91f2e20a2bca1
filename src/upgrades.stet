// What can be bought for the mill.
import ./takings { Coins }

pub table Item | key: Char | title: Str     | price: Coins | effect: Str {
  blades       | '1'       | "Sharp blades" | 40           | "Crushing and grinding take half the energy."
  cloth        | '2'       | "Strong cloth" | 70           | "The red begins above 400 kPa."
  rack         | '3'       | "Slatted rack" | 70           | "Pulp drains a quarter faster at the same pressure."
  crate        | '4'       | "Extra crate"  | 60           | "Last apples has three crates."
}

// A plain mill has none of them.
pub data Upgrades {
  has_blades: Bool = false,
  has_cloth: Bool = false,
  has_rack: Bool = false,
  has_crate: Bool = false,
}

pub fn Upgrades.has(self, item: Item) -> Bool {
  match item {
    :blades => @has_blades
    :cloth => @has_cloth
    :rack => @has_rack
    :crate => @has_crate
  }
}

pub fn Upgrades.set(edit self, item: Item, is_owned: Bool) {
  claim @has(item) == is_owned
  claim every other: Item { other == item or @has(other) == (old self).has(other) }

  match item {
    :blades => @has_blades = is_owned
    :cloth => @has_cloth = is_owned
    :rack => @has_rack = is_owned
    :crate => @has_crate = is_owned
  }
}

pub spec fn Upgrades.list_price(self) -> Int {
  (if @has_blades { 40 } else { 0 })
    + (if @has_cloth { 70 } else { 0 })
    + (if @has_rack { 70 } else { 0 })
    + (if @has_crate { 60 } else { 0 })
}

pub fn Upgrades.price(self) -> Coins {
  claim result == @list_price()

  Item.all.sum(item => if @has(item) { item.price } else { 0 })
}
