// Who is in the kitchen: players who join, leave and rejoin, and the relatives whom they invite.
part of kitchen

pub fn Kitchen.join(edit self, edit mail: Mail, client: ClientId, name: Str, key: Str) {
  proved require not @has_client(client)

  claim @seats == if succeeds { old @seats + [Seat { name, key, client }] } else { old @seats }
  claim @has_same_requests_as(old self, gone: none)
  claim @relatives == old @relatives

  if @has_game() { fail Refusal.name_in_use }
  check_room(@names(), name)

  @seats.push(Seat { name, key, client })
  @announce(edit mail, wording.comes_in(name, @family()))
  mail.send(client, wording.call_to_start)
}

// Fails unless a family with these names can take in one more, as a player or as a relative.
fn check_room(taken: [Text], name: Str) {
  if names.find(taken, name) is not none { fail Refusal.name_taken }
  if taken.size >= puzzle.max_family_size { fail Refusal.full }
}

// Returns the client that had the seat, if the server hadn't yet seen its connection drop.
//
// It's cut into `take_seat`, `move_on` and `remind` because the proof of secrecy stops after each,
// to compare two kitchens there (`seating` and `reminding` in proofs/secret_steps.stet).
pub fn Kitchen.rejoin(
  edit self,
  edit mail: Mail,
  client: ClientId,
  key: Str,
  now: MonotonicTime,
) -> ClientId? {
  proved require not @has_client(client)

  // It takes a seat's key to get it, and the key opens no other.
  spec was = old self
  claim succeeds == any seat in was.seats { seat.key == key }
  claim if fails { self == was and mail == old mail }
  claim if succeeds {
    any at, seat in was.seats {
      seat.key == key
        and result == seat.client
        and @seats == was.seats.with_item_at(at, Seat { ..seat, client })
    }
  }

  claim if succeeds { @has_same_requests_as(was, gone: result) }
  claim @relatives == was.relatives

  was_empty = @is_empty()
  displaced = @take_seat(edit mail, client, key)
  if was_empty { @move_on(edit mail, now) }
  @remind(edit mail, client, was_empty)
  displaced
}

fn Kitchen.take_seat(edit self, edit mail: Mail, client: ClientId, key: Str) -> ClientId? {
  proved require not @has_client(client)

  player =
    @seats.find_where(seat => sha256.constant_time_eq(seat.key, key)) else fail Refusal.no_such_seat
  displaced = replace(edit @seats[player].client, client)
  @stop_requests.retain(asker => displaced != asker)
  @welcome_back(edit mail, client, player)
  displaced
}

// Moving on has already called the baker, unless this player has yet to compare.
fn Kitchen.remind(self, edit mail: Mail, client: ClientId, has_moved_on: Bool) {
  player = @seat_of(client)
  if @game is some(played) and (not has_moved_on or played.owes_comparison(player)) {
    mail.send(client, @prompt(player))
  }
}

pub fn Kitchen.leave(edit self, edit mail: Mail, client: ClientId, now: MonotonicTime) {
  // Only the client's own seat is given up, and during a game it's kept for them.
  spec was = old self
  claim any at, seat in was.seats {
    seat.client == client
      and @seats
        == if was.has_game() {
          was.seats.with_item_at(at, Seat { ..seat, client: none })
        } else {
          was.seats.without(at)
        }
  }

  claim every other: ClientId {
    @has_client(other) == (was.has_client(other) and other != client)
  }

  // Leaving never ends a game, even if everyone else has asked to stop.
  claim @has_same_requests_as(was, gone: client)
  claim @relatives == was.relatives

  player = @seat_of(client)
  @give_up_seat(edit mail, client, now)
  if @game is none {
    _ = @seats.remove(player)
  } else if @awaited().has(player) {
    @move_on(edit mail, now)
  }
}

// This is the part of `leave` that comes before `move_on`. It's a function so that the proof of
// secrecy can stop between the two (`unseating` in proofs/secret_steps.stet).
fn Kitchen.give_up_seat(edit self, edit mail: Mail, client: ClientId, now: MonotonicTime) {
  player = @seat_of(client)
  @seats[player].client = none
  @stop_requests.retain(asker => asker != client)
  @last_left_at = now
  @announce(edit mail, wording.goes_home(@seats[player].name))
}

fn Kitchen.invite(edit self, edit mail: Mail, player: Size, name: Str) {
  if @has_game() { fail Refusal.already_started }
  check_room(@names(), name)

  @relatives.push(name)
  @announce(edit mail, wording.invites(@seats[player].name, name, @family()))
}

fn Kitchen.uninvite(edit self, edit mail: Mail, player: Size, typed: Str) {
  if @has_game() { fail Refusal.already_started }

  name = @relatives.remove(names.find(@relatives, typed) else fail Refusal.no_such_relative)
  @announce(edit mail, wording.uninvites(@seats[player].name, name, @family()))
}

// Returns the relative's number in the family.
fn Kitchen.relative_called(self, typed: Str) -> Size? {
  @seats.size + try names.find(@relatives, typed)
}

fn Kitchen.seat_of(self, client: ClientId) -> Size {
  @seats.find_where(seat => seat.client == client) else panic("the client has no seat here")
}

fn Kitchen.is_away(self, player: Size) -> Bool { @seats[player].client is none }

// Returns the whole family's names: the players', and then the relatives'.
fn Kitchen.names(self) -> List<Text> {
  claim result.size == @seats.size + @relatives.size
  claim every player, seat in @seats { result[player] == seat.name }
  claim result[@seats.size..] == @relatives

  @seats.map(seat => seat.name) + @relatives
}
