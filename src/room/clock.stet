// The open period's clock: the pause, the reminder, and running out of time.
part of room

const reminder_time = 30s  // before the market closes
const max_grace = 5s
const alarm_set = tasks.Notify.new()

// The clock of the period that's open.
type Timer {
  pause_ends_at: MonotonicTime,  // Until then, an offer may have been meant for the last period.
  grace_ends_at: MonotonicTime,  // Until then, so may the teacher's `close`.
  closes_at: MonotonicTime,
  alarm: MonotonicTime,  // when the reminder is due, and after that when the market closes
  is_deserted: Bool,  // No player has been connected since the period opened.
  held_since: MonotonicTime? = none,  // The alarm and the closing time are put off at `resume`.
}
  claim @alarm <= @closes_at

// How long after a period opens a command may still have been meant for the last one.
fn Room.grace(self) -> Duration { min(max_grace, @settings.turn_time / 4) }

fn Room.is_paused(self, now: MonotonicTime) -> Bool {
  claim result == spec_is_paused(self, now)

  @timer is some(timer) and now < timer.pause_ends_at
}

fn Room.is_on_hold(self) -> Bool {
  claim result == spec_is_on_hold(self)

  @timer?.held_since is not none
}

// Runs until the server stops, so that a player who doesn't answer can't hold up the others.
pub fn keep_time() {
  while not tasks.is_canceled() {
    alarm = next_alarm()
    timeout = if alarm is some(due) { due - Clock.monotonic() } else { forever }
    _ = alarm_set.wait_until(timeout, () => next_alarm() != alarm)
    shared_state.change(Shared, (state, tx) => state.check_time(edit tx, Clock.monotonic()))
  }
}

fn next_alarm() -> MonotonicTime? { shared_state.read(Shared, state => state.alarm()) }

fn Room.alarm(self) -> MonotonicTime? {
  if @is_on_hold() { none } else { @timer?.alarm }
}

fn Room.check_time(edit self, edit tx: Tx, now: MonotonicTime) {
  // The clock closes a market just when its time is up, whoever has come or gone.
  claim if old @game is not none and old @timer is some(was) {
    has_moved_on(old self, self) == (now >= was.closes_at and was.held_since is none)
  }

  // Time runs out on the offers as they stood.
  claim never uses Game.close_market except [Room.run_out_of_time]
  claim before Room.run_out_of_time(room, _) { room.game == old @game }

  // The wait for a player ends just when time runs out while they're away and not ready.
  claim if @game is not none { excuses_just_the_absent(old self, self) }

  edit timer = @timer else return
  if timer.held_since is not none or now < timer.alarm { return }

  if now < timer.closes_at {
    timer.alarm = timer.closes_at
    reminder = display.time_left(timer.closes_at - now)
    for client in @outboxes.keys() {
      @tell(edit tx, client, "{reminder} {@describe_wait_for(client)}")
    }
  } else {
    @run_out_of_time(edit tx)
  }
}

fn Room.run_out_of_time(edit self, edit tx: Tx) {
  claim before Game.close_market(closing) { old @game == closing }

  if @timer is some(timer) and timer.is_deserted {
    @tell_everyone(edit tx, "No player came back, so the game ends here.")
    return @end_game(edit tx)
  }

  @tell_everyone(edit tx, "Time is up. The offers stand as they are.")
  for edit seat in @seats {
    if seat.client is none and not seat.is_ready { seat.is_excused = true }
  }

  @close_period(edit tx, pause: @grace())
}

// Terms for the claims

spec fn spec_is_paused(room: Room, now: MonotonicTime) -> Bool {
  room.timer is some(timer) and now < timer.pause_ends_at
}

spec fn spec_is_on_hold(room: Room) -> Bool {
  room.timer is some(timer) and timer.held_since is not none
}

spec fn has_same_clock(before: Room, after: Room) -> Bool {
  after.timer?.closes_at == before.timer?.closes_at
    and after.timer?.held_since == before.timer?.held_since
}

// Such a command has to leave no trace, so that it can't trade or close the market later.
spec fn is_too_late(room: Room, command: Command, now: MonotonicTime) -> Bool {
  command is :offer(_, _) | :again | :ready and spec_is_paused(room, now)
}
