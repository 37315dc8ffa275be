import ./game { Game }
import ./pattern { Pattern }
import ./rival { Rival }
import ./trials

expect boards(23) == "2.3 boards left" and boards(-5) == "0.5 boards right"
expect angle(-105) == "1.05° left" and angle(2) == "0.02° right" and angle(0) == "Straight"
expect spin(-325) == "325 rpm left" and spin(25) == "25 rpm right" and spin(0) == "None"
expect pins([4, 7, 10]) == "4-7-10"
expect traffic(0) == "Traffic: 0.0" and traffic(161) == "Traffic: 16.1"

expect final_score(201, 180, "Rex") == "You win, 201 to 180"
expect final_score(90, 180, "Rex") == "Rex wins, 180 to 90"
expect final_score(180, 180, "Rex") == "A tie, at 180 each"

// The first ball of a game, which strikes, with no drift.
fn opener() -> (Delivery, Drift) {
  var game = Game(:house, 1)
  _ = game.bowl(game.pattern.opening_line)
  (game.deliveries[0], Drift.of(game, 0))
}

test "each cause of a drift gets its own sentence" {
  (delivery, still) = opener()
  drift = Drift {
    ..still,
    from_drying: 31,
    from_smearing: -9,
    percent_dried: 23,
    percent_by_rival: 40,
    left_on_fresh: [7, 10],
  }

  expect verdict(drift) == "Drifted 2.2 boards left"
  expect explanation(drift, delivery, "Rex") == [
    "Its track had lost 23% of its oil, 60% of that to your balls and 40% to Rex's.",
    "The drier boards gripped it sooner, and moved it 3.1 boards left.",
    "Oil smeared down the lane made it skid, and moved it 0.9 boards right.",
    "On fresh oil, the same shot would have left the 7-10.",
  ]
}

test "a ball on fresh oil has nothing to explain" {
  (delivery, drift) = opener()
  expect verdict(drift) == "Held its line"
  expect explanation(drift, delivery, "Rex") == ["Its track was as good as fresh."]
}

test "a track that's smeared but hardly dried isn't called fresh" {
  game = trials.played(:house, Pattern.house.opening_line, 12)
  (rexs, drift) = (game.deliveries[1], Drift.of(game, 1))
  expect verdict(drift) == "Drifted 0.7 boards right"
  expect explanation(drift, rexs, "Rex")[0] == "Its track had lost hardly any oil."
}

test "in any game, a ball's explanation agrees with itself and with its verdict" (
  pattern: Pattern,
  rival: Rival,
  style: Shot,
  seed: u32,
) {
  set_time_limit(120s)
  line = each(pattern.opening_line, trials.aimed_at(style.pocket(), style, pattern))
  game = trials.played(pattern, line, seed, rival: rival)
  for number, delivery in game.deliveries {
    drift = Drift.of(game, number)
    sentences = explanation(drift, delivery, rival.label)
    has_cause = sentences.any(it => it.contains("moved it"))
    if verdict(drift) != "Held its line" { expect has_cause }
    if has_cause {
      expect not sentences.any(it => it.contains("as good as fresh"))
    }
  }
}

test "the result on fresh oil is told apart from what happened" {
  (strike, drift) = opener()
  expect fresh_outcome(drift, strike) == "had the same result"
  expect fresh_outcome(drift, Delivery { ..strike, left: [4] }) == "knocked them all down"
  expect fresh_outcome(Drift { ..drift, left_on_fresh: pin.all }, strike) == "missed"
}
