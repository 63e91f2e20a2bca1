// What can be bought for the mill.

pub table Item | title: Str {
  blades       | "Sharp blades"
  cloth        | "Strong cloth"
  rack         | "Slatted rack"
  crate        | "Extra crate"
}

// A plain mill has none of them.
pub data Upgrades {
  has_blades: Bool = false,
  has_cloth: Bool = false,
  has_rack: Bool = false,
  has_crate: Bool = false,
}

pub fn Upgrades.has(self, item: Item) -> Bool {
  match item {
    :blades => @has_blades
    :cloth => @has_cloth
    :rack => @has_rack
    :crate => @has_crate
  }
}
