// What the teacher of a class can do.
part of room

fn Room.is_class(self) -> Bool { @settings.teacher_key is not none }

fn Room.teach(edit self, edit tx: Tx, client: ClientId, key: Str) {
  if @seat_of(client) is not none { fail Refusal.already_seated }
  if not (@settings.teacher_key is some(right) and sha256.constant_time_eq(right, key)) {
    return @dismiss(edit tx, client, "That isn't the teacher's key.")
  }

  @teacher = client
  @tell(edit tx, client, "You are the teacher.")
}

fn Room.check_teacher(self, client: ClientId) {
  if @teacher != client { fail Refusal.not_teacher }
}

// The class's own announcements go by table, so these two have an allowance to themselves.
fn Room.hold(edit self, edit tx: Tx, client: ClientId, now: MonotonicTime) {
  // It stops the clock where it is, and closes no market.
  claim identical(@game, old @game) and @timer?.closes_at == old @timer?.closes_at
  claim if succeeds { @timer?.held_since == now }

  @check_teacher(client)
  edit timer = @timer else fail Refusal.no_game
  if timer.held_since is not none { fail Refusal.already_held }

  timer.held_since = now
  @announce(edit tx, client, display.clock_stopped)
}

fn Room.resume(edit self, edit tx: Tx, client: ClientId, now: MonotonicTime) {
  // The time left is what it was at `hold`.
  claim if succeeds and stays_open(old self, self) {
    old @timer is some(was)
      and was.held_since is some(since)
      and @timer?.closes_at == was.closes_at + (now - since)
      and not is_stopped(self)
  }

  @check_teacher(client)
  edit timer = @timer else fail Refusal.no_game
  since = timer.held_since.take() else fail Refusal.not_held
  timer.closes_at += now - since
  timer.alarm += now - since
  tx.wake_all(alarm_set)
  @announce(edit tx, client, display.time_left(timer.closes_at - now))
  @close_if_all_ready(edit tx)
}
