// The state that all connections share: who is here, who has a seat, the game, and what each client
// has yet to be sent. A change runs on a draft, so one that's refused leaves the room as it was.
import shared_state { SharedState, Table, Tx, Visitor }
import tasks
import ./command { Command, Name }
import ./display
import ./game { Days, Game }
import ./market { Offer }
import ./player { Side }
import ./weather { max_players, min_players }

const seed_count = 1 << 62  // too many for a player to search for the one that fits the weather
const max_outbox_size = 256 << 10  // A client that falls further behind is disconnected.
const output_added = tasks.Notify.new()

const welcome = """
  PUMP TONIGHT, SELL TOMORROW
  Type 'join NAME' to take a reservoir, or stay and watch. 'help' explains the game.
  """

const help = """
  join NAME          take a seat
  start              begin the game, once {min_players} to {max_players} have a seat
  buy 30 at 25       pump up to 30 MWh, if the price is $25 or less
  sell 30 at 90      generate up to 30 MWh, if the price is $90 or more
  cancel             withdraw all your offers
  status             show where things stand
  help               show this again
  quit               disconnect
  """

pub shared port Shared = SharedState<Room>

pub type ClientId = distinct Int

// If `is_last` is set, the connection ends once the text has been sent.
pub data Outbox { text: Text = "", is_last: Bool = false }

pub data Settings { days: Days, seed: Int? }

// During a game, a seat is kept for a player who has gone away, and has no client.
data Seat { name: Name, client: ClientId? }

pub type Room {
  settings: Settings,
  outboxes: Table<ClientId, Outbox> = Table(),
  next_client: Int = 0,
  seats: List<Seat> = [],  // during a game, in the order of its players
  game: Game? = none,
}

fn Room.visit_tables(edit self, edit visitor: Visitor) { @outboxes.visit(edit visitor) }

pub fn new(settings: Settings) -> SharedState<Room> {
  shared_state.new(Room { settings }, Room.visit_tables)
}

pub type Refusal =
  | already_seated
  | name_taken
  | seats_taken
  | not_seated
  | too_few_players
  | game_under_way
  | no_game

pub Refusal is Shown {
  fn text(self) -> Text {
    match self {
      :already_seated => "You already have a seat."
      :name_taken => "That name is taken."
      :seats_taken => "All {max_players} seats are taken, but you can watch."
      :not_seated => "Only a player can do that, and you have no seat."
      :too_few_players => "A game needs at least {min_players} players."
      :game_under_way => "A game is under way."
      :no_game => "The game hasn't started."
    }
  }
}

// Output

pub fn output_for(client: ClientId) -> tasks.Notify { output_added.derive(Int(client)) }

pub fn Room.has_output(self, client: ClientId) -> Bool { @outboxes.at(client).text != "" }

pub fn Room.take_outbox(edit self, client: ClientId) -> Outbox {
  replace(edit @outboxes.at_to_edit(client), Outbox {})
}

pub fn Room.tell(edit self, edit tx: Tx, client: ClientId, message: Str) {
  edit outbox = @outboxes.at_to_edit(client)
  if outbox.is_last { return }
  outbox.is_last = outbox.text.size + message.size > max_outbox_size
  outbox.text.add(if outbox.is_last { "You fell too far behind.\n" } else { "{message}\n" })
  tx.wake_all(output_for(client))
}

fn Room.tell_everyone(edit self, edit tx: Tx, message: Str) {
  for client in @outboxes.keys() { @tell(edit tx, client, message) }
}

fn Room.dismiss(edit self, edit tx: Tx, client: ClientId, message: Str) {
  @tell(edit tx, client, message)
  @outboxes.at_to_edit(client).is_last = true
}

// Coming and going

pub fn Room.connect(edit self, edit tx: Tx) -> ClientId {
  client = ClientId(@next_client)
  @next_client += 1
  @outboxes.put(client, Outbox {})
  @tell(edit tx, client, "{welcome}\n{@status(client)}")
  client
}

pub fn Room.disconnect(edit self, edit tx: Tx, client: ClientId) {
  @outboxes.remove(client)
  seat = @seat_of(client) else return
  name = @seats[seat].name
  if @game is none {
    _ = @seats.remove(seat)
    return @tell_everyone(edit tx, "{name} left. {@describe_seats()}")
  }

  @seats[seat].client = none
  @tell_everyone(edit tx, "{name} has gone away.")
}

fn Room.seat_of(self, client: ClientId) -> Size? {
  @seats.find_where(seat => seat.client == client)
}

fn Room.describe_seats(self) -> Text {
  if @seats.is_empty() { return "Nobody has a seat yet." }
  "Seated: {@seats.map(seat => seat.name).join(", ")}."
}

// All that this client may know of where things stand.
fn Room.status(self, client: ClientId) -> Text {
  current = @game else return @describe_seats()
  seat = @seat_of(client) else return display.heading(current)
  "{display.heading(current)}\n{display.briefing(current, seat)}"
}

// Commands

pub fn Room.run(edit self, edit tx: Tx, client: ClientId, command: Command) {
  match command {
    :join(name) => @join(edit tx, client, name)
    :start => @start(edit tx, client)
    :offer(side, offer) => @place(edit tx, client, side, offer)
    :cancel => @cancel(edit tx, client)
    :status => @tell(edit tx, client, @status(client))
    :help => @tell(edit tx, client, help)
    :quit => @dismiss(edit tx, client, "Goodbye.")
  }
}

fn Room.join(edit self, edit tx: Tx, client: ClientId, name: Name) {
  if @seat_of(client) is not none { fail Refusal.already_seated }
  if @game is not none { fail Refusal.game_under_way }
  if @seats.size >= max_players { fail Refusal.seats_taken }
  if @seats.any(seat => seat.name == name) { fail Refusal.name_taken }
  @seats.push(Seat { name, client })
  @tell_everyone(edit tx, "{name} joined. {@describe_seats()}")
}

fn Room.start(edit self, edit tx: Tx, client: ClientId) {
  seat = @seat_of(client) else fail Refusal.not_seated
  if @game is not none { fail Refusal.game_under_way }
  if @seats.size < min_players { fail Refusal.too_few_players }

  seed = @settings.seed else Random.below(seed_count)
  @game = Game.new(seed, @settings.days, @seats.map(each => Text(each.name)))
  @tell_everyone(edit tx, "{@seats[seat].name} started the game.")
  @open_period(edit tx)
}

fn Room.place(edit self, edit tx: Tx, client: ClientId, side: Side, offer: Offer) {
  seat = @seat_of(client) else fail Refusal.not_seated
  edit current = @game else fail Refusal.no_game
  current.place(seat, side, offer)
  @tell(edit tx, client, display.offers(current.players[seat].book))
}

fn Room.cancel(edit self, edit tx: Tx, client: ClientId) {
  seat = @seat_of(client) else fail Refusal.not_seated
  edit current = @game else fail Refusal.no_game
  current.cancel_offers(seat)
  @tell(edit tx, client, display.offers(current.players[seat].book))
}

// Periods

fn Room.open_period(edit self, edit tx: Tx) {
  for client in @outboxes.keys() { @tell(edit tx, client, @status(client)) }
}
