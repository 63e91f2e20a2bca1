// What a round's cups, tips and burst cloths come to.

pub type Coins = Int where it >= 0

pub const cup_price = 2
pub const tip = 3
pub const cloth_cost = 5

// `cloths` is what was paid for them.
pub type Takings { pub readonly cups: Coins, pub readonly tips: Coins, pub readonly cloths: Coins }
  // A round never leaves the player in debt.
  claim @cloths <= @cups + @tips

pub fn Takings.new(cups: Size, orders_filled: Size, bursts: Size) -> Takings {
  claim result.cups == 2 * cups and result.tips == 3 * orders_filled
  claim result.cloths == min(5 * bursts, result.cups + result.tips)

  for_cups = cup_price * cups
  tips = tip * orders_filled
  Takings { cups: for_cups, tips, cloths: min(cloth_cost * bursts, for_cups + tips) }
}

pub fn Takings.total(self) -> Coins { @cups + @tips - @cloths }
