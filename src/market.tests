// Earning and spending coins, by keys.
import ./game { play_round_taking }
import ./mill { Mill }
import ./tester { after_keys }

test "the market lists each item's key, price and effect, and the crate only at the second" {
  var tester = after_keys("\r")
  for is_second in [false, true] {
    tester.earn(0)
    shown = tester.words()
    expect shown.contains(
      "1 Sharp blades 40 coins │ │ Crushing and grinding take half the energy. │"
    )
    expect shown.contains("2 Strong cloth 70 coins │ │ The red begins above 400 kPa. │")
    expect shown.contains(
      "3 Slatted rack 70 coins │ │ Pulp drains a quarter faster at the same pressure. │"
    )
    expect shown.contains("4 Extra crate 60 coins │ │ Last apples has three crates. │") == is_second
    tester.press("\r")
  }
}

test "items are bought, refused and returned at two markets, and then the last round has them" {
  var tester = after_keys("\r")
  tester.earn(75)
  tester.expect_purse_after("", 75)
  tester.expect_purse_after("1", 35)
  expect tester.words().contains("Sharp blades 40 coins Bought (1 returns it)")

  tester.expect_purse_after("2", 35)
  expect tester.screen().contains("You need 35 more coins.")

  tester.expect_purse_after("1", 75)
  expect not tester.screen().contains("You need") and not tester.screen().contains("Bought")

  tester.expect_purse_after("2", 5)
  before = tester.screen()
  tester.press("4")
  expect tester.screen() == before

  tester.press("\r")
  tester.earn(125)
  tester.expect_purse_after("", 130)
  expect tester.words().contains("Strong cloth 70 coins Owned")

  tester.expect_purse_after("2", 130)
  tester.expect_purse_after("3", 60)
  tester.expect_purse_after("4", 0)
  tester.press("\r")
  expect tester.screen().contains("You own: strong cloth, slatted rack, extra crate.")
  expect tester.screen().contains("You have 3 crates.")

  tester.press("f")
  tester.run_out_round()
  expect tester.screen().contains("The apples held 9,000 ml")
}

test "a refusal for want of one coin says so, and is gone by the next market" {
  var tester = after_keys("\r")
  tester.earn(39)
  tester.expect_purse_after("1", 39)
  expect tester.screen().contains("You need 1 more coin.")

  tester.press("\r")
  tester.earn(0)
  expect not tester.screen().contains("You need")
}

test "a refusal stays up through a key for what isn't on offer, until the next refusal" {
  var tester = after_keys("\r")
  tester.earn(0)
  for (key, needed) in [("1", 40), ("4", 40), ("2", 70)] {
    tester.expect_purse_after(key, 0)
    tester.expect_words(["You need {needed} more coins."])
  }
}

test "a retried round earns nothing, keeps what was bought, and doesn't reopen the market" {
  var tester = after_keys("\r")
  tester.earn(75)
  tester.press("2\r")
  play_round_taking(edit tester.state, 140)
  tester.press("r")
  expect tester.screen().contains("Round 2 of 3") and tester.screen().contains("strong cloth")
  expect tester.state.round.mill.press.cloth is :strong and tester.state.purse() == 5

  tester.earn(100)
  tester.expect_purse_after("", 105)

  tester.press("\r")
  tester.earn(0)
  noon = tester.screen().lines().first_where(row => row.contains("Noon rush")) else panic("no row")
  expect noon.contains(" 100  ") and tester.screen().contains("Total takings: 175 coins")
}

test "spending doesn't reduce a day's total, and the next day keeps only the best total" {
  var tester = after_keys("\r")
  for (coins, keys) in [(80, "2\r"), (140, "34\r"), (90, "")] {
    tester.earn(coins)
    tester.press(keys)
  }

  expect tester.state.owned.price() == 200
  expect tester.words().contains("Total takings: 310 coins Best total: 310 coins")
  expect tester.words().contains("Grand champion")

  tester.press("\r")
  expect tester.state.purse() == 0 and tester.state.round.mill == Mill.new(3)
  for (coins, keys) in [(80, "\r"), (139, "\r"), (90, "")] {
    tester.earn(coins)
    tester.press(keys)
  }

  expect tester.words().contains("Total takings: 309 coins Best total: 310 coins")
  expect not tester.words().contains("Grand champion")
}
