fn empty_room(seed: Int?) -> Room { Room { settings: Settings { days: 1, seed, turn_time: 3m } } }

test "a client that stops reading is dropped, and the others miss nothing" {
  var room = empty_room(7), tx = Tx.for_test()
  deaf = room.connect(edit tx)
  reader = room.connect(edit tx)
  _ = room.take_outbox(reader)
  news = "x".repeat(999)
  for _ in 0..300 {
    room.tell_everyone(edit tx, news)
    expect room.take_outbox(reader) == Outbox { text: "{news}\n" }
  }

  outbox = room.take_outbox(deaf)
  expect outbox.is_last and outbox.text.ends_with("x\nYou fell too far behind.\n")
  expect outbox.text.size < max_outbox_size + 100
}

test "unless a seed is given, each game has its own, which is told only at the end" {
  var room = empty_room(none), tx = Tx.for_test(), seeds = Set<Int>()
  for name in ["ann", "bob", "cat"] { room.join(edit tx, room.connect(edit tx), name) }
  ann = ClientId(0)
  for _ in 0..2 {
    room.start(edit tx, ann)
    seed = room.game?.weather.seed else panic("the game didn't start")
    expect seeds.add(seed)
    for _ in 0..4 {
      expect not room.take_outbox(ann).text.contains("{seed}")
      room.close_period(edit tx)
    }

    expect room.take_outbox(ann).text.contains("seed {seed}.")
  }
}
