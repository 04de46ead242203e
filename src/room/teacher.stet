// What the teacher of a class can do.
part of room

fn Room.is_class(self) -> Bool { @settings.teacher_key is not none }

fn Room.teach(edit self, edit tx: Tx, client: ClientId, key: Str) {
  if @seat_of(client) is not none { fail Refusal.already_seated }
  if not (@settings.teacher_key is some(right) and sha256.constant_time_eq(right, key)) {
    return @dismiss(edit tx, client, "That isn't the teacher's key.")
  }

  @teacher = client
  @tell(edit tx, client, "You are the teacher.")
}

fn Room.check_teacher(self, client: ClientId) {
  if @teacher != client { fail Refusal.not_teacher }
}

// `hold` and `resume` are announced to everyone. So no table's flood can silence them, but they
// share their allowance with the lobby that follows the game.
fn Room.hold(edit self, edit tx: Tx, client: ClientId, now: MonotonicTime) {
  claim succeeds
    == (old @teacher == client and old @timer is not none and not spec_is_on_hold(old self))

  // It stops the clock where it is, and closes no market.
  claim identical(@game, old @game) and @timer?.closes_at == old @timer?.closes_at
  claim if succeeds { @timer?.held_since == now }

  @check_teacher(client)
  edit timer = @timer else fail Refusal.no_game
  if timer.held_since is not none { fail Refusal.already_held }

  timer.held_since = now
  @announce(edit tx, client, :everyone, display.clock_stopped)
}

fn Room.resume(edit self, edit tx: Tx, client: ClientId, now: MonotonicTime) {
  claim succeeds == (old @teacher == client and spec_is_on_hold(old self))
  claim if has_moved_on(old self, self) { old @teacher == client and awaits_only(old self, client) }

  // The time left is what it was at `hold`.
  claim if succeeds and stays_open(old self, self) {
    old @timer is some(was)
      and was.held_since is some(since)
      and @timer?.closes_at == was.closes_at + (now - since)
      and not spec_is_on_hold(self)
  }

  @check_teacher(client)
  edit timer = @timer else fail Refusal.no_game
  since = timer.held_since.take() else fail Refusal.not_held
  timer.closes_at += now - since
  timer.alarm += now - since
  tx.wake_all(alarm_set)
  @announce(edit tx, client, :everyone, display.time_left(timer.closes_at - now))
  @close_if_all_ready(edit tx)
}

fn Room.close_early(edit self, edit tx: Tx, client: ClientId, now: MonotonicTime) {
  // It's refused just at the start of a period, and otherwise closes the market.
  claim succeeds
    == (old @teacher == client and old @timer is some(was) and now >= was.grace_ends_at)
  claim if succeeds { has_moved_on(old self, self) } else { identical(self, old self) }

  // It ends the wait for the same players as running out of time does.
  claim if @game is not none { excuses_just_the_absent(old self, self) }
  claim every seat in @seats {
    is_no_more_excused(old @seats, seat) or was_absent(old @seats, seat)
  }

  @check_teacher(client)
  timer = @timer else fail Refusal.no_game
  if now < timer.grace_ends_at { fail Refusal.too_soon }

  @run_out_of_time(edit tx)
}

fn Room.end_early(edit self, edit tx: Tx, client: ClientId) {
  claim succeeds == (old @teacher == client and old @game is not none)

  // The open period doesn't trade.
  claim Game.close_market never called
  claim if succeeds { @game is none and @timer is none }

  @check_teacher(client)
  if @game is none { fail Refusal.no_game }

  @tell_everyone(edit tx, "The teacher has ended the game.")
  @end_game(edit tx)
}

// Terms for the claims

spec fn makes_teacher_only_by_key(
  before: Room,
  after: Room,
  client: ClientId,
  command: Command,
) -> Bool {
  after.teacher == before.teacher
    or (after.teacher == client and command is :teach(key) and after.settings.teacher_key == key)
}

spec fn only_teacher_starts_class(
  before: Room,
  after: Room,
  client: ClientId,
  command: Command,
) -> Bool {
  if after.settings.teacher_key is not none and before.game is none and after.game is not none {
    command is :start and before.teacher == client
  }
}

// Nobody else stops the clock or moves the closing time.
spec fn only_teacher_moves_clock(
  before: Room,
  after: Room,
  client: ClientId,
  command: Command,
) -> Bool {
  if stays_open(before, after) and not has_same_clock(before, after) {
    command is :hold | :resume and before.teacher == client
  }
}

// The command is one for a class, and the server isn't running one.
spec fn lacks_class(room: Room, command: Command) -> Bool {
  room.settings.teacher_key is none
    and command is :teach(_) | :hold | :resume | :close | :end | :table(_)
}
