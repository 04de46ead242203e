// A referee, who holds a stopwatch and works out from the rules which period is open, what counts
// for it, and who is awaited. It shares no code and no constants with the room.

type Presence = here | cut_off | gone
type Entrant { name: Text, offers: Int = 0, is_ready: Bool = false, presence: Presence = :here }

pub type Referee {
  turn: Duration,
  entrants: List<Entrant>,
  pub readonly markets_closed: Int = 0,
  pub readonly is_abandoned: Bool = false,
  pub readonly is_held: Bool = false,
  stopwatch: Duration = 0s,  // since the period opened
  time_held: Duration = 0s,  // of that
  follows_timeout: Bool = false,
  has_seen_a_player: Bool = true,  // in this period
}

pub fn Referee.new(turn: Duration, names: [Text]) -> Referee {
  Referee { turn, entrants: names.map(name => Entrant { name }) }
}

pub fn Referee.time_left(self) -> Duration { @turn - (@stopwatch - @time_held) }

// How long a pause would still last, if this period had one.
pub fn Referee.pause_left(self) -> Duration { min(5s, @turn / 4) - @stopwatch }

pub fn Referee.is_paused(self) -> Bool { @follows_timeout and @pause_left() > 0s }

pub fn Referee.is_here(self, seat: Int) -> Bool { @entrants[seat].presence is :here }

pub fn Referee.offers(self) -> List<Int> { @entrants.map(entrant => entrant.offers) }

pub fn Referee.awaited(self) -> List<Text> {
  @entrants
    .filter(entrant => not entrant.is_ready and entrant.presence is not :gone)
    .map(entrant => entrant.name)
}

pub fn Referee.offer(edit self, seat: Int) {
  if @is_paused() { return }
  @entrants[seat].offers += 1
  @entrants[seat].is_ready = false
}

pub fn Referee.cancel(edit self, seat: Int) {
  @entrants[seat].offers = 0
  @entrants[seat].is_ready = false
}

pub fn Referee.ready(edit self, seat: Int) {
  if @is_paused() { return }
  @entrants[seat].is_ready = true
  @close_unless_waiting()
}

pub fn Referee.drop(edit self, seat: Int) { @entrants[seat].presence = :cut_off }

pub fn Referee.quit(edit self, seat: Int) {
  @entrants[seat].presence = :gone
  @close_unless_waiting()
}

pub fn Referee.come_back(edit self, seat: Int) {
  @entrants[seat].presence = :here
  @has_seen_a_player = true
}

pub fn Referee.hold(edit self) { @is_held = true }

pub fn Referee.resume(edit self) {
  @is_held = false
  @close_unless_waiting()
}

pub fn Referee.close(edit self) {
  if @pause_left() > 0s { return }
  @is_held = false
  @wait(@time_left())
}

pub fn Referee.is_anyone_ready(self) -> Bool { @entrants.any(entrant => entrant.is_ready) }

fn Referee.close_unless_waiting(edit self) {
  if not @is_held and @awaited().is_empty() and @is_anyone_ready() {
    @close_market(is_timeout: false)
  }
}

pub fn Referee.wait(edit self, time: Duration) {
  if @is_held {
    @stopwatch += time
    @time_held += time
    return
  }

  var left = time
  while left >= @time_left() {
    left -= @time_left()
    @is_abandoned = not @has_seen_a_player
    if @is_abandoned { return }
    @close_market(is_timeout: true)
  }

  @stopwatch += left
}

fn Referee.close_market(edit self, is_timeout: Bool) {
  for edit entrant in @entrants {
    if is_timeout and entrant.presence is :cut_off and not entrant.is_ready {
      entrant.presence = :gone
    }

    entrant.offers = 0
    entrant.is_ready = false
  }

  @markets_closed += 1
  @stopwatch = 0s
  @time_held = 0s
  @follows_timeout = is_timeout
  @has_seen_a_player = @entrants.any(entrant => entrant.presence is :here)
}
