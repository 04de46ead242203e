import ./market { Price }
import ./referee { Referee }
import ./weather { Weather }

fn empty_room(seed: Int?) -> Room { Room { settings: Settings { days: 1, seed, turn_time: 3m } } }

test "a watcher who stops reading is dropped, and the others miss nothing" {
  var room = empty_room(7), tx = Tx.for_test()
  deaf = room.connect(edit tx)
  reader = room.connect(edit tx)
  _ = room.take_outbox(reader)
  news = "x".repeat(999)
  for _ in 0..300 {
    room.tell_everyone(edit tx, news)
    expect room.take_outbox(reader) == Outbox { text: "{news}\n" }
  }

  outbox = room.take_outbox(deaf)
  expect outbox.is_last and outbox.text.ends_with("x\nYou fell too far behind.\n")
  expect outbox.text.size < max_outbox_size + 100
}

test "a player misses whole messages from 256 KB on, even short ones, until she catches up" {
  var room = empty_room(7), tx = Tx.for_test()
  ann = room.connect(edit tx)
  room.join(edit tx, ann, "ann")
  _ = room.take_outbox(ann)
  news = "x".repeat(999)
  for _ in 0..300 { room.tell_everyone(edit tx, news) }
  room.tell_everyone(edit tx, "This would fit.")
  expect room.take_outbox(ann) == Outbox { text: "{news}\n".repeat(262), is_skipping: true }

  room.tell_everyone(edit tx, "She's still reading.")
  room.catch_up(edit tx, ann)
  room.tell_everyone(edit tx, "More.")
  expect room.take_outbox(ann)
    == Outbox { text: "You fell behind, so some news was skipped.\nSeated: ann.\nMore.\n" }
}

test "however far behind a player is, she's told her key, and why her connection ends" {
  var room = empty_room(7), tx = Tx.for_test()
  ann = room.connect(edit tx)
  _ = room.take_outbox(ann)
  room.tell(edit tx, ann, "x".repeat(max_outbox_size))
  room.join(edit tx, ann, "ann")
  key = room.seats[0].key
  room.rejoin(edit tx, room.connect(edit tx), key)

  outbox = room.take_outbox(ann)
  expect outbox.text.ends_with("rejoin {key}\nYour seat has moved to another connection.\n")
  expect outbox.is_last
}

test "unless a seed is given, each game has its own, which is told only at the end" {
  var room = empty_room(none), tx = Tx.for_test(), seeds = Set<Int>()
  for name in ["ann", "bob", "cat"] { room.join(edit tx, room.connect(edit tx), name) }
  ann = ClientId(0)
  for _ in 0..2 {
    room.start(edit tx, ann)
    seed = room.game?.seed else panic("the game didn't start")
    expect seeds.add(seed)
    for _ in 0..4 {
      expect not room.take_outbox(ann).text.contains("{seed}")
      room.close_period(edit tx)
    }

    expect room.take_outbox(ann).text.contains("seed {seed}.")
  }
}

// Secrecy. Most of these tests play in two worlds that differ in a secret, and expect everyone else
// to be told the same in both. The keys always differ, so that tries them too.

type Person = ann | bob | cat | teacher  // The first three play, in that order of seats.
type Lot = Int where 1 <= it <= 30
type TableIndex = Int where 0 <= it <= 1

type Step =
  | join(Person)
  | offer(Person, Side, Lot, Price)
  | again(Person)
  | cancel(Person)
  | ready(Person)
  | status(Person)
  | help(Person)
  | start(Person)
  | quit(Person)
  | hang_up(Person)
  | come_back(Person)  // on a new connection, even if the old one is still open
  | teach(Person)
  | hold(Person)
  | resume(Person)
  | close(Person)
  | end(Person)
  | table(Person, TableIndex)
  | wait

type World {
  room: Room,
  connections: List<(Person, ClientId)> = [],
  keys: Map<Person, Text> = Map(),
  told: List<Text> = ["", "", "", ""],  // by person, with their own key blanked out
}

// The three players have seats, but haven't started.
fn World.in_lobby(
  seed: Int,
  days: Days,
  turn_time: Duration = 3m,
  is_class: Bool = false,
) -> World {
  teacher_key = if is_class { codec.hex(Random.bytes(16)) } else { none }
  var world = World { room: Room { settings: Settings { days, seed, turn_time, teacher_key } } }
  for person in Person.all { world.connect(person) }
  for person in [Person.ann, :bob, :cat] { world.play(:join(person)) }
  if is_class { world.play(:teach(:teacher)) }
  world
}

// A game that has just started. In a class, four more have joined and then quit, so that ann and
// cat are at one table and bob is at another.
fn World.new(seed: Int, days: Days, turn_time: Duration = 3m, is_class: Bool = false) -> World {
  var world = World.in_lobby(seed, days, turn_time, is_class), tx = Tx.for_test()
  extras = List.filled_by(if is_class { 4 } else { 0 }, _ => world.room.connect(edit tx))
  for at, extra in extras { world.room.join(edit tx, extra, "extra{at}") }
  world.send(if is_class { :teacher } else { :ann }, :start)
  for extra in extras {
    world.room.quit(edit tx, extra)
    world.disconnect(extra)
  }

  world.deliver()
  world
}

// A game's first morning, when every player has 40 MWh to sell.
fn World.with_water(
  seed: Int,
  days: Days = 1,
  turn_time: Duration = 3m,
  is_class: Bool = false,
) -> World {
  var world = World.new(seed, days, turn_time, is_class)
  for person in [Person.ann, :bob, :cat] {
    world.send(person, :offer(:buy, Offer { quantity: 50, price: 300 }))
  }

  world.close_market()
  world
}

fn World.close_market(edit self) {
  for person in [Person.ann, :bob, :cat] { @send(person, :ready) }
}

fn World.period(self) -> Size? { @room.game?.period }

fn World.connect(edit self, person: Person) {
  var tx = Tx.for_test()
  @connections.push((person, @room.connect(edit tx)))
}

fn World.disconnect(edit self, client: ClientId) {
  var tx = Tx.for_test()
  @room.disconnect(edit tx, client)
  @connections.retain(((_, open)) => open != client)
}

fn World.client_of(self, person: Person) -> ClientId? {
  @connections.last_where(((whose, _)) => whose == person)?.1
}

fn World.send(edit self, person: Person, typed: Command) {
  client = @client_of(person) else return
  var tx = Tx.for_test()
  @room.run(edit tx, client, typed, Clock.monotonic()) catch e {
    @room.tell(edit tx, client, "No: {e}")
  }

  if @room.seat_of(client) is some(seat) { @keys[person] = @room.seats[seat].key }
  @deliver()
}

fn World.deliver(edit self) {
  for (person, client) in copy @connections {
    outbox = @room.take_outbox(client)
    own_key = @keys.get(person) else "KEY"
    @told[Int(person)].add(outbox.text.replace(own_key, "KEY"))
    if outbox.is_last {
      @disconnect(client)
      return @deliver()
    }
  }
}

// Both worlds share one clock, so it's the test that sleeps for a `wait`.
fn World.play(edit self, step: Step) {
  match step {
    :join(person) => @send(person, :join(person.name))
    :offer(person, side, quantity, price) => @send(person, :offer(side, Offer { quantity, price }))
    :again(person) => @send(person, :again)
    :cancel(person) => @send(person, :cancel)
    :ready(person) => @send(person, :ready)
    :status(person) => @send(person, :status)
    :help(person) => @send(person, :help)
    :start(person) => @send(person, :start)
    :quit(person) => @send(person, :quit)
    :hang_up(person) => if @client_of(person) is some(client) { @disconnect(client) }
    :come_back(person) => {
      @connect(person)
      if @keys.get(person) is some(key) { @send(person, :rejoin(key)) }
    }
    :teach(person) => @send(person, :teach(@room.settings.teacher_key else "x"))
    :hold(person) => @send(person, :hold)
    :resume(person) => @send(person, :resume)
    :close(person) => @send(person, :close)
    :end(person) => @send(person, :end)
    :table(person, table) => @send(person, :table(table))
    :wait => {
      var tx = Tx.for_test()
      @room.check_time(edit tx, Clock.monotonic())
    }
  }

  @deliver()
}

fn World.told_to_all_but(self, people: [Person]) -> List<Text> {
  Person.all.filter(person => not people.has(person)).map(person => @told[Int(person)])
}

// Takes the step that the real world took, except that here the trader offers nothing, and only
// takes back a `ready` as they did there.
fn World.follow(edit self, real: World, step: Step, trader: Person) {
  if not (step is :offer(person, _, _, _) | :again(person) and person == trader) {
    return @play(step)
  }

  seat = Int(trader)
  if real.room.seats[seat].is_ready != @room.seats[seat].is_ready { @send(trader, :cancel) }
}

test "until the market closes, nobody can tell what another player has offered" (
  first: (Side, Lot, Price),
  steps: List<Step>,
) {
  trader = each(Person.ann, :bob, :cat)
  is_class = each(false, true)
  var real = World.with_water(7, is_class: is_class), idle = World.with_water(7, is_class: is_class)
  for step in [Step.offer(trader, first.0, first.1, first.2)] + steps {
    if step is :wait { _ = tasks.sleep(80s) }
    real.play(step)
    if real.period() != 1 { return }

    idle.follow(real, step, trader)
    expect real.told_to_all_but([trader]) == idle.told_to_all_but([trader])
  }
}

test "nobody's 'again' gives away what another player offered yesterday, or has repeated" (
  steps: List<Step>,
) {
  trader = each(Person.ann, :bob, :cat)
  is_class = each(false, true)
  var real = World.with_water(7, 2, is_class: is_class)
  var idle = World.with_water(7, 2, is_class: is_class)

  // These bids are too low to trade, and so stay secret.
  for seat, person in [Person.ann, :bob, :cat] {
    bid = Step.offer(person, :buy, 5 + seat, 1)
    real.play(bid)
    idle.follow(real, bid, trader)
  }

  for _ in 0..4 {
    real.close_market()
    idle.close_market()
  }

  for step in Person.all.map(person => Step.again(person)) + steps {
    if step is :wait { _ = tasks.sleep(80s) }
    real.play(step)
    if real.period() != 5 { break }

    idle.follow(real, step, trader)
    expect real.told_to_all_but([trader]) == idle.told_to_all_but([trader])
  }

  expect real.told[Int(trader)].count("Your offers: buy {5 + Int(trader)} at $1.") >= 2
}

test "whatever one table trades, another is told the same until the standings" (
  rounds: [List<Step>; 3],
) {
  var real = World.with_water(7, 2, is_class: true), idle = World.with_water(7, 2, is_class: true)
  for steps in rounds {
    everyone_ready = [Person.ann, :bob, :cat].map(person => Step.ready(person))
    for step in [Step.offer(:bob, :sell, 10, 0)] + steps + everyone_ready {
      if step is :table(_, 1) { continue }  // Anyone may ask for bob's results.
      if step is :wait { _ = tasks.sleep(80s) }
      real.play(step)
      if real.period() is none { return }

      idle.follow(real, step, :bob)
      expect real.told_to_all_but([:bob, :teacher]) == idle.told_to_all_but([:bob, :teacher])
    }
  }
}

test "a bid is never shown, and nor is who made an offer that didn't sell" {
  var one = World.with_water(7), other = World.with_water(7)
  one.play(:offer(:ann, :buy, 10, 100))
  one.play(:offer(:ann, :buy, 30, 5))
  other.play(:offer(:ann, :buy, 10, 200))

  one.play(:offer(:ann, :sell, 20, 250))
  one.play(:offer(:bob, :sell, 9, 240))
  other.play(:offer(:ann, :sell, 9, 240))
  other.play(:offer(:ann, :sell, 5, 250))
  other.play(:offer(:bob, :sell, 15, 250))

  for _ in 0..3 {
    one.close_market()
    other.close_market()
  }

  expect one.told[Int(Person.teacher)].contains("The game is over")
  expect one.told_to_all_but([:ann, :bob]) == other.told_to_all_but([:ann, :bob])
}

test "a watcher learns nothing of the weather before the first market closes" (steps: List<Step>) {
  is_class = each(false, true)
  var one = World.new(7, days: 1, is_class: is_class)
  var other = World.new(8, days: 1, is_class: is_class)
  for step in [Step.status(:teacher)] + steps {
    if step is :wait { _ = tasks.sleep(80s) }
    one.play(step)
    other.play(step)
    if one.period() != 0 { return }
    expect one.told[Int(Person.teacher)] == other.told[Int(Person.teacher)]
  }
}

// The town's demand and the wind in each row of each forecast in the text.
fn forecasts_in(text: Str) -> List<List<Text>> {
  lines = text.lines()
  var found = List<List<Text>>()
  for at, line in lines {
    if line.starts_with("Your forecast") {
      found.push(lines[at + 1..at + 5].map(row => {
        words = row.words().list()
        words[words.size - 3..words.size - 1].join(" ")
      }))
    }
  }

  found
}

test "whatever happens, a player is shown their own forecast and no other" (
  seed: Int,
  steps: List<Step>,
) {
  is_class = each(false, true)
  first = Weather { seed, players: if is_class { 4 } else { 3 } }
  second = Weather { seed, players: 3, table: 1 }
  places = if is_class {
    [(first, 0), (second, 0), (first, 1)]
  } else {
    [(first, 0), (first, 1), (first, 2)]
  }

  var world = World.new(seed, days: 1000, is_class: is_class)
  for seat in 0..3 { expect forecasts_in(world.told[seat]).size == 1 }

  for step in [Step.status(:teacher)] + steps {
    if step is :wait { _ = tasks.sleep(80s) }
    world.play(step)
    period = world.period() else return
    for seat, (sky, place) in places {
      own = sky.forecast(place, period).map(row => "{row.demand} {row.wind}")
      expect forecasts_in(replace(edit world.told[seat], "")).all(shown => shown == own)
    }

    expect forecasts_in(replace(edit world.told[Int(Person.teacher)], "")).is_empty()
  }
}

// Floods. A player who is sent too much misses news.

// Returns all that a fourth player, who types nothing, is told while the others repeat the routine.
fn told_during(routine: [Step], has_started: Bool) -> Text {
  var world = World.in_lobby(7, days: 1), tx = Tx.for_test()
  thinker = world.room.connect(edit tx)
  world.room.join(edit tx, thinker, "dan")
  if has_started { world.send(:ann, :start) }

  for at in 0..500 { world.play(routine[at % routine.size]) }
  world.room.take_outbox(thinker).text
}

test "whatever the others repeat, and however fast, a player who is thinking is sent little" (
  routine: List<Step>,
) {
  if routine.is_empty() { return }

  // The lobby and the first period each have their own allowance.
  has_started = each(false, true)
  told = told_during(routine, has_started)
  expect told.count("started the game.") <= 1
  if has_started { expect told.count("\n") <= 100 }
  expect told.split_text("started the game.").all(part => part.count("\n") <= 100)
}

test "a flood that began in the lobby gets one new allowance when the game starts" {
  routine = List.filled(70, Step.come_back(:bob)) + [Step.start(:ann)]
  (lobby, game) = told_during(routine, has_started: false).cut_text("started the game.")
  expect lobby.count("bob is back.") == 56  // The four who joined were announced too.
  expect game?.count("bob is back.") == 60
}

// A class's teacher can move the game on, and so send enough that news is skipped.
test "a player who reads nothing of what a class and its teacher repeat stays connected" (
  routine: List<Step>,
) {
  var world = World.in_lobby(7, days: 1, is_class: true), tx = Tx.for_test()
  thinker = world.room.connect(edit tx)
  world.room.join(edit tx, thinker, "dan")
  steps = [Step.start(:teacher)] + routine + [Step.end(:teacher)]
  for at in 0..600 { world.play(steps[at % steps.size]) }
  expect not world.room.take_outbox(thinker).is_last
}

// Time. A referee follows generated play, and the room has to agree with it after every event.

type Trader = Int where 0 <= it <= 2
type Tenths = Int where 1 <= it <= 12
type Nudge = Int where -1 <= it <= 1  // milliseconds past the mark

type Event =
  | offer(Trader)
  | cancel(Trader)
  | ready(Trader)
  | all_ready
  | drop(Trader)
  | quit(Trader)
  | come_back(Trader)
  | hold
  | resume
  | close
  | wait(Tenths)  // of a turn
  | wait_for_close(Nudge)
  | wait_out_pause(Nudge)

type Events = List<Event> where it.size <= 40  // Nobody runs out of water, or of room for it.

// A game and its referee. All the offers are of 1 MWh and on one side, so that none is too large.
type Match { world: World, referee: Referee, side: Side }

// Lets the time pass, and wakes the room at each alarm as `keep_time` does.
fn World.wait(edit self, time: Duration) {
  end = Clock.monotonic() + time
  while @room.alarm() is some(due) and due <= end {
    _ = tasks.sleep(due - Clock.monotonic())
    @play(:wait)
  }

  _ = tasks.sleep(end - Clock.monotonic())
}

fn Match.wait(edit self, time: Duration) {
  if time <= 0s { return }
  @world.wait(time)
  @referee.wait(time)
}

// Takes a step that a pause refuses, in which case its sender is told so and nobody else a thing.
fn Match.submit(edit self, trader: Trader, step: Step) {
  @world.told = ["", "", "", ""]
  @world.play(step)
  expect @world.told[trader].starts_with("No: Time ran out") == @referee.is_paused()
  if @referee.is_paused() {
    expect @world.told_to_all_but([Person.all[trader]]) == ["", "", ""]
  }
}

fn Match.play(edit self, event: Event) {
  match event {
    :offer(trader) | :cancel(trader) | :ready(trader) | :drop(trader) | :quit(trader)
      if not @referee.is_here(trader) => {}
    :offer(trader) => {
      @submit(trader, :offer(Person.all[trader], @side, 1, 0))
      @referee.offer(trader)
    }
    :cancel(trader) => {
      @world.play(:cancel(Person.all[trader]))
      @referee.cancel(trader)
    }
    :ready(trader) => {
      @submit(trader, :ready(Person.all[trader]))
      @referee.ready(trader)
    }
    :all_ready => for trader in 0..3 { @play(:ready(trader)) }
    :drop(trader) => {
      @world.play(:hang_up(Person.all[trader]))
      @referee.drop(trader)
    }
    :quit(trader) => {
      @world.play(:quit(Person.all[trader]))
      @referee.quit(trader)
    }
    :come_back(trader) => {
      @world.play(:come_back(Person.all[trader]))
      @referee.come_back(trader)
    }
    :hold | :resume | :close if not @world.room.is_class() => {}
    :hold => {
      @world.play(:hold(:teacher))
      @referee.hold()
    }
    :resume => {
      @world.play(:resume(:teacher))
      @referee.resume()
    }
    :close => {
      @world.play(:close(:teacher))
      @referee.close()
    }
    :wait(tenths) => @wait(@world.room.settings.turn_time * tenths / 10)
    :wait_for_close(nudge) => @wait(@referee.time_left() + 1ms * nudge)
    :wait_out_pause(nudge) => @wait(@referee.pause_left() + 1ms * nudge)
  }
}

fn Match.expect_agreement(self) {
  current = @world.room.game else panic("the game has ended")
  expect current.period == 1 + @referee.markets_closed
  expect current.players[..3].map(owner => owner.book.bids.size + owner.book.asks.size)
    == @referee.offers()

  teacher = @world.client_of(:teacher) else panic("the teacher has gone")
  names = @referee.awaited().join(", ")
  wait = if names != "" {
    "Waiting for 'ready' from {names}."
  } else if @referee.is_anyone_ready() {
    "Waiting for the teacher."
  } else {
    "Every player has gone away."
  }

  status = @world.room.status(teacher, Clock.monotonic())
  expect status.ends_with(wait)
  expect status.contains("The teacher has stopped the clock.") == @referee.is_held
}

fn play_match(turn: Duration, side: Side, events: [Event], is_class: Bool = false) {
  var game = Match {
    world: World.with_water(7, days: 1000, turn_time: turn, is_class: is_class),
    referee: Referee(turn, ["ann", "bob", "cat"]),
    side,
  }

  for event in events {
    game.play(event)
    expect (game.world.period() is none) == game.referee.is_abandoned
    if game.referee.is_abandoned { return }
    game.expect_agreement()
  }
}

test "markets close, and offers count, just when the referee says" (side: Side, events: Events) {
  play_match(each(1s, 19s, 21s, 3m), side, events, is_class: each(false, true))
}

test "'close' is allowed from the millisecond, with or without a hold" {
  opening: List<Event> = each([], [:hold], [:wait_for_close(0), :hold], [:all_ready])
  closing: List<Event> = [:wait_out_pause(each(-1, 0)), :close, :offer(0), :wait_for_close(0)]
  play_match(each(1s, 19s, 21s, 3m), :buy, opening + closing, is_class: true)
}

test "whatever three things happen in a hold, the market closes just when the referee says" {
  choices: List<Event> = [:all_ready, :cancel(0), :drop(1), :quit(1), :wait(12), :close]
  var events: List<Event> = [:wait(3), :hold]
  for _ in 0..3 { events.push(each(choices)) }
  events.extend([:resume, :wait_for_close(-1), :wait_for_close(0), :wait_out_pause(0), :all_ready])
  play_match(1m, :buy, events, is_class: true)
}

test "a pause ends on the millisecond" {
  play_match(each(1s, 19s, 21s, 3m), each(Side.all), [
    :wait_for_close(0),
    :wait_out_pause(each(-1, 0)),
    :offer(0),
    :all_ready,
  ])
}

test "whatever three things cat does, each later market waits just when the referee says" {
  choices: List<Event> = [:ready(2), :drop(2), :quit(2), :come_back(2), :wait_for_close(0)]
  var events = List<Event>()
  for _ in 0..3 { events.extend([each(choices), :wait_out_pause(0)]) }
  for _ in 0..2 {
    events.extend([:all_ready, :wait_for_close(0), :wait_out_pause(0)])
  }

  play_match(1m, :buy, events)
}

// The last standings in the text, from their heading to the seed.
fn last_standings(text: Str) -> Text? {
  lines = text.lines()
  first = try lines.find_last_where(line => line == "=== The game is over ===")
  last = try lines.find_last_where(line => line.starts_with("The weather came from"))
  lines[first..last + 1].join("\n")
}

test "however a game ends, whoever comes before the next is shown the standings that were printed" (
  games: [List<Step>; 2],
) {
  var world = World.in_lobby(7, days: 1), tx = Tx.for_test()
  witness = world.room.connect(edit tx)
  var printed: Text? = none
  for steps in games {
    for person in [Person.ann, :bob, :cat] {
      if world.client_of(person) is none { world.connect(person) }
      world.play(:join(person))
    }

    world.send(:ann, :start)
    expect world.period() == 0

    // The waits at the end finish the game, if the steps haven't.
    for step in steps + List.filled(4, Step.wait) {
      if step is :wait { world.wait(3m) } else { world.play(step) }
      printed = last_standings(world.room.take_outbox(witness).text) else printed

      newcomer = world.room.connect(edit tx)
      greeting = world.room.take_outbox(newcomer).text
      world.room.disconnect(edit tx, newcomer)
      expect last_standings(greeting) == if world.period() is none { printed } else { none }
    }

    expect world.period() is none and printed is not none
  }
}
