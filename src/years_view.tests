import ./players { Player, at_the_verdict, screen_after, trap_at_the_inn }
import ./wardens

test "the page of years has each year's crop and raids, and keeps the coming crop secret" {
  var player = Player.joining(wardens.play(1, :idle, 4))
  screen = player.press("4")
  raids = record.year_tally(player.state.game, 1).raids
  expect screen.contains(" 1 fair   {"{raids}".pad_start(3)} ■") and screen.contains(" 4 to come")
  expect player.press("\x1b[H").contains("A first meal!") and player.state.reviewed == 1
}

test "the page of years has the trouble so far" {
  expect screen_after("4").contains("Trouble so far: 0")
  var player = trap_at_the_inn(2, :winter)
  expect player.press("4").contains("Trouble so far: 13")
}

test "the game ends on its verdict, and then nothing can be bought" {
  var player = Player.joining(wardens.play(1, :idle, 20))
  screen = player.press("s{"n".repeat(28)}")
  expect screen.contains("After twenty years in valley 1") and screen.contains("Overrun")

  purse = player.state.game.warden.purse
  expect player.press("1\rsn ").contains("The end") and player.state.game.warden.purse == purse
}

test "a warden that builds, plants and watches earns one of the two best verdicts" {
  (seed, judged): (u32, Str) = each(
    (3, "Keeper of the peace: 126 points of trouble"),
    (0, "A good neighbor: 198 points of trouble"),
  )

  var player = Player.joining(wardens.play(seed, :balanced))
  expect player.press("4").contains(judged)
}

test "the verdict writes its points as it writes its raids" {
  var player = at_the_verdict()
  screen = player.press("")
  expect screen.contains("Overrun: 1,880 points of trouble") and screen.contains("1,080 raids")
}

test "the verdict counts the bears that moved" {
  var player = trap_at_the_inn(4, :awake(22)).left_alone()
  screen = player.press("4")
  expect screen.contains("Overrun: 1,528 points of trouble") and not screen.contains("so far")
  expect screen.contains("925 raids at 1 each, 1 moved at 3 each, and 24 shot and 0 starved at 25")
}

test "the verdict says nothing of moved bears if there are none" {
  var player = at_the_verdict()
  expect player.press("").contains("1,080 raids at 1 each, and 32 shot and 0 starved at 25 each.")
}
