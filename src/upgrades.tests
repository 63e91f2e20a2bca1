// All sixteen mills that can be had.
pub fn all_upgrades() -> List<Upgrades> {
  var all: List<Upgrades> = [Upgrades {}]
  for item in Item.all {
    for owned in copy all {
      var more = owned
      more.set(item, true)
      all.push(more)
    }
  }

  all
}

expect Set.of(all_upgrades().map(owned => Item.all.map(item => owned.has(item)))).size == 16
