fn coins(cups: Size, orders_filled: Size, bursts: Size) -> (Int, Int, Int, Int) {
  takings = Takings.new(cups, orders_filled, bursts)
  (takings.cups, takings.tips, takings.cloths, takings.total())
}

test coins {
  19, 8, 1 => (38, 24, 5, 57)
  1, 0, 2  => (2, 0, 2, 0)
  1, 1, 1  => (2, 3, 5, 0)
  3, 0, 1  => (6, 0, 5, 1)
  0, 0, 3  => (0, 0, 0, 0)
}
