// The state that all connections share: who is here, who has a seat, the game, and what each client
// has yet to be sent. A change runs on a draft, so one that's refused leaves the room as it was.
//
// Each part has one subject, and ends with the terms that claims use for it. A term named `spec_f`
// says what the method `f` should return. It doesn't call `f`, so that one slip can't change both.
part room/commands
part room/seats
part room/trading
part room/waiting
part room/periods
part room/clock
part room/teacher
part room/status
part room/announcements
part room/outbox

import codec
import rate_limit { Window, WindowLimit }
import sha256
import shared_state { SharedState, Table, Tx, Visitor }
import tasks
import ./command { Command, Mistake, Name }
import ./display
import ./game { Days, Game, differs_only_in_open_book, differs_only_in_open_and_past_books }
import ./market { Book, Offer }
import ./player { Player, Side, four_periods_ago, has_added, has_no_past, may_offer, may_repeat }
import ./seating { Seating, max_class_size }
import ./weather { max_players, min_players }

pub shared port Shared = SharedState<Room>

pub type ClientId = distinct Int

// Only a class has a teacher's key.
pub data Settings { days: Days, seed: Int?, turn_time: Duration, teacher_key: Text? = none }

pub type Room {
  settings: Settings,
  outboxes: Table<ClientId, Outbox> = Table(),
  next_client: Int = 0,
  seats: List<Seat> = [],     // during a game, in the order of its players
  teacher: ClientId? = none,  // whoever last gave the key, even if they've gone
  game: Game? = none,
  timer: Timer? = none,
  last_results: List<Text> = [],  // by table
  last_standings: Text? = none,
  announcements: Map<Audience, Window> = Map(),  // how much of its allowance each has used
}
  // During a game, each seat belongs to the reservoir that has its name.
  claim if @game is some(current) {
    current.players.size == @seats.size
      and every at, seat in @seats { current.players[at].name == seat.name }
  }

  // A player who is connected is never passed over.
  claim every seat in @seats { not seat.is_excused or seat.client is none }

  // The teacher has no seat, and so is shown nobody's secrets.
  claim @teacher is none or every seat in @seats { seat.client != @teacher }

  // Only `teach` makes a teacher, and nothing changes the key.
  claim every method except [run, teach] { @teacher == old @teacher }
  claim every method { @settings == old @settings }

  // Only `start` begins a game.
  claim every method except [run, start] { old @game is not none or @game is none }

  // Only these finish a period.
  claim every method except [
    run,
    quit,
    seal,
    resume,
    close_early,
    end_early,
    check_time,
    run_out_of_time,
    close_if_all_ready,
    close_period,
    end_game,
  ] { not has_moved_on(old self, self) }

  // Only these give a seat offers, and `run` says when.
  claim every method except [run, add_offer, repeat] { adds_no_offers(old self, self) }

  // Only these methods hand out a seat or mark it ready, and `run` says for whom.
  claim every method except [run, join, rejoin] {
    every seat in @seats { is_occupied_as_before(old @seats, seat) }
  }

  claim every method except [run, seal] {
    every seat in @seats { is_no_readier(old @seats, seat) }
  }

  // Once a period has opened, nothing moves its pause, and only `hold` and `resume` touch its
  // clock.
  claim every method except [open_period] {
    if stays_open(old self, self) {
      @timer?.pause_ends_at == old @timer?.pause_ends_at
        and @timer?.grace_ends_at == old @timer?.grace_ends_at
    }
  }

  claim every method except [open_period, run, hold, resume] {
    if stays_open(old self, self) { has_same_clock(old self, self) }
  }

  // Only `quit` or running out of time ends the wait for a player who isn't ready.
  claim every method except [run, quit, check_time, close_early, run_out_of_time] {
    every seat in @seats { is_no_more_excused(old @seats, seat) }
  }

  // However much a player is sent, they keep their seat and their connection. Only these methods
  // take either away, and `run` and `disconnect` say whose.
  claim every method except [run, rejoin, quit, disconnect, vacate, dismiss] {
    every occupant: ClientId { keeps_seat(old self, self, occupant) }
  }

fn Room.visit_tables(edit self, edit visitor: Visitor) { @outboxes.visit(edit visitor) }

pub fn new(settings: Settings) -> SharedState<Room> {
  shared_state.new(Room { settings }, Room.visit_tables)
}
