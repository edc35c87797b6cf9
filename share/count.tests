const choices: List<Text> = ["garden", "museum", "boat"]

fn voter(credits: Credits, ticks: List<Text>) -> Voter { Voter { ticks, credits } }

fn payments(voters: [Voter]) -> List<Int> {
  decision = decide(choices, voters) else panic("somebody ticked something")
  voters.map(it => Int(decision.payment(it)))
}

test "credit wins, and not the number of ticks" {
  voters = [voter(100, ["garden"]), voter(100, ["garden"]), voter(400, ["museum"])]
  expect decide(choices, voters) == Decision { winner: "museum", share: 300 }
  expect payments(voters) == [0, 0, 300]
}

test "supporters who can't cover the cost pay all that they hold" {
  expect payments([voter(100, ["boat"]), voter(130, ["boat"]), voter(100, [])]) == [100, 130, 0]
}

test "the others make up what one supporter lacks, in shares that are rounded up" {
  supporters = [voter(101, ["boat"]), voter(900, ["boat"]), voter(500, ["garden", "boat"])]
  expect payments(supporters + [voter(100, ["garden"])]) == [101, 150, 150, 0]
}

test "a tie goes to the outing that's listed first" {
  expect decide(choices, [voter(100, ["boat"]), voter(100, ["museum"])])?.winner == "museum"
}

test "nothing wins if nothing on the ballot is ticked" {
  expect decide(choices, []) is none
  expect decide(choices, [voter(100, []), voter(300, ["casino"])]) is none
  expect decide([], [voter(100, ["boat"])]) is none
}

// Returns each month's winner, when every voter ticks the same outings month after month.
fn winners(ballots: [List<Text>], months: Int) -> List<Text> {
  var voters = ballots.map(ticks => voter(0, ticks)), won = List<Text>()
  for _ in 0..months {
    for edit it in voters { it.credits += grant }
    decision = decide(choices, voters) else continue
    for edit it in voters { it.credits -= decision.payment(it) }
    won.push(decision.winner)
  }

  won
}

type GroupSize = Size where 1 <= it <= 12

test "groups who never agree get turns in proportion to their sizes" (
  gardeners: GroupSize,
  historians: GroupSize,
  sailors: GroupSize,
) {
  sizes = [gardeners, historians, sailors]
  ballots = [0, 1, 2].flat_map(i => List<List<Text>>.filled(sizes[i], [choices[i]]))

  // In five times as many months as there are voters, each voter is owed five turns. A group may be
  // one ahead or behind when the counting stops.
  won = winners(ballots, 5 * ballots.size)
  for i, choice in choices {
    turns: Int = won.count(it => it == choice)
    expect (turns - 5 * sizes[i]).abs() <= 1
  }
}

test "six gardeners and four museum lovers split ten months six to four" {
  ballots = List<List<Text>>.filled(6, ["garden"]) + List<List<Text>>.filled(4, ["museum"])
  expect winners(ballots, 10).count(it => it == "museum") == 4
}

test "one member gets a turn against any steady majority" (others: [(Bool, Bool)]) {
  var ballots = others.map(((likes_garden, likes_boat)) => {
    choices.filter(it => (it == "garden" and likes_garden) or (it == "boat" and likes_boat))
  })

  ballots.push(["museum"])
  expect winners(ballots, 2 * ballots.size).has("museum")
}

test "a large center's vote is counted, with one supporter who has saved for ten years" {
  voters = List.filled(499, voter(100, [])) + [voter(12_000, ["museum"])]
  expect decide(choices, voters) == Decision { winner: "museum", share: 12_000 }
}
