// A referee, who holds a stopwatch and works out from the rules which period is open, what counts
// for it, and who is awaited. It shares no code and no constants with the room.

type Entrant { name: Text, offers: Int = 0, is_ready: Bool = false }

pub type Referee {
  turn: Duration,
  entrants: List<Entrant>,
  pub readonly markets_closed: Int = 0,
  stopwatch: Duration = 0s,  // since the period opened
  follows_timeout: Bool = false,
}

pub fn Referee.new(turn: Duration, names: [Text]) -> Referee {
  Referee { turn, entrants: names.map(name => Entrant { name }) }
}

pub fn Referee.time_left(self) -> Duration { @turn - @stopwatch }

// How long a pause would still last, if this period had one.
pub fn Referee.pause_left(self) -> Duration { min(5s, @turn / 4) - @stopwatch }

pub fn Referee.is_paused(self) -> Bool { @follows_timeout and @pause_left() > 0s }

pub fn Referee.offers(self) -> List<Int> { @entrants.map(entrant => entrant.offers) }

pub fn Referee.awaited(self) -> List<Text> {
  @entrants.filter(entrant => not entrant.is_ready).map(entrant => entrant.name)
}

pub fn Referee.offer(edit self, seat: Int) {
  if @is_paused() { return }
  @entrants[seat].offers += 1
  @entrants[seat].is_ready = false
}

pub fn Referee.cancel(edit self, seat: Int) {
  @entrants[seat].offers = 0
  @entrants[seat].is_ready = false
}

pub fn Referee.ready(edit self, seat: Int) {
  if @is_paused() { return }
  @entrants[seat].is_ready = true
  if @awaited().is_empty() { @close_market(is_timeout: false) }
}

pub fn Referee.wait(edit self, time: Duration) {
  var left = time
  while left >= @time_left() {
    left -= @time_left()
    @close_market(is_timeout: true)
  }

  @stopwatch += left
}

fn Referee.close_market(edit self, is_timeout: Bool) {
  for edit entrant in @entrants {
    entrant.offers = 0
    entrant.is_ready = false
  }

  @markets_closed += 1
  @stopwatch = 0s
  @follows_timeout = is_timeout
}
