// Whole games, in which the auditor checks what the server prints against what was typed.
import server/scenarios
import ../audit { Audit, Order }
import ../weather
import ./helpers { receive, send, with_server }

type Period = Int where 0 <= it <= 7
type Seat = Int where 0 <= it <= 5
type Lot = Int where 1 <= it <= 55
type Dollars = Int where 0 <= it <= 300
type Move = buy(Lot, Dollars) | sell(Lot, Dollars) | again | cancel

// Everyone begins by pumping, so that there's soon water to sell and a reservoir can fill up.
fn audit_game(seed: Int, players: weather.PlayerCount, moves: [(Period, Seat, Move)]) {
  names = List.filled_by(players, seat => "p{seat}")
  opening = List.filled_by(players, seat => (Period(0), Seat(seat), Move.buy(44 + seat, 300)))
  with_server("--seed {seed} --days 2", () => {
    var audit = Audit(names)
    for name in names { _ = send(name, "join {name}") }
    _ = send(names[0], "start")
    _ = receive("watcher")
    for period in 0..8 {
      for (_, seat, move) in (opening + moves).filter(each => each.0 == period) {
        type_move(edit audit, seat % players, move)
      }

      for name in names { _ = send(name, "ready") }
      told = receive("watcher")
      audit.check_results(told)
      if period == 7 { audit.check_standings(told) }
    }
  })
}

fn type_move(edit audit: Audit, seat: Int, move: Move) {
  (line, is_allowed) = match move {
    :buy(quantity, price) =>
      ("buy {quantity} at {price}", audit.add_order(seat, Order { is_buy: true, quantity, price }))
    :sell(quantity, price) => (
      "sell {quantity} at {price}",
      audit.add_order(seat, Order { is_buy: false, quantity, price }),
    )
    :again => ("again", audit.again(seat))
    :cancel => {
      audit.cancel(seat)
      ("cancel", true)
    }
  }

  expect send("p{seat}", "{line}").contains("No:") == not is_allowed
}

test "what's printed keeps the rules, given what was typed" (
  seed: u16,
  players: weather.PlayerCount,
  moves: List<(Period, Seat, Move)>,
) with scenarios {
  audit_game(seed, players, moves)
}

test "six players fill up, tie and sell out, and what's printed keeps the rules" with scenarios {
  var moves = List<(Period, Seat, Move)>()
  for seat in 0..6 {
    moves.extend([
      (1, seat, :buy(50, 300)),
      (2, seat, :buy(7 - seat, 300)),
      (2, seat, :buy(1, 300)),
      (3, seat, :sell(45 + seat, 84)),
      (4, seat, :buy(30, 20)),
      (7, seat, :sell(50 - 5 * seat, 0)),
    ])
  }

  audit_game(7, 6, moves)
}

test "six players repeat their first day, as far as they can, and what's printed keeps the rules"
    with scenarios {
  var moves = List<(Period, Seat, Move)>()
  for seat in 0..6 {
    moves.extend([(1, seat, :buy(10, 20 * seat)), (3, seat, :sell(35 - 6 * seat, 30 * seat))])
    for period in 3..8 { moves.push((period, seat, :again)) }
  }

  audit_game(7, 6, moves)
}
