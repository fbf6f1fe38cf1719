// A game at the table, from `start` to its ending, and how it goes on without those who are away.
part of kitchen

const patience = 2m  // How long the family waits for a player before anyone may skip them.

fn Kitchen.start(edit self, edit mail: Mail, seed: Int) {
  // Each player gets the opening, their own notes, and the first letters as they are in the diary.
  claim if succeeds {
    letters: [Text] = if @relatives.is_empty() {
      []
    } else {
      [wording.first_letters(@names(), @playing().latest())]
    }

    every client: ClientId {
      mail.texts_for(client)
        == (old mail).texts_for(client)
          + if @player_at(client) is some(player) {
            [wording.opening(@seats[0].name, @card_page(), pages.tips()), @notes(player)] + letters
          } else {
            []
          }
    }
  }

  if @game is not none { fail Refusal.already_started }
  family_size = FamilySize.of(@seats.size + @relatives.size) else fail Refusal.too_few_players
  @game = Game(puzzle.deal(seed, family_size), @relatives.size)

  @announce(edit mail, wording.opening(@seats[0].name, @card_page(), pages.tips()))
  @tell_notes(edit mail)
  if not @relatives.is_empty() {
    @announce(edit mail, wording.first_letters(@names(), @playing().latest()))
  }
}

// It's cut in two for the proof of secrecy (`baking` and `serving` in proofs/secret_steps.stet).
// Nothing that `bake` says depends on whether the loaf wins, while `serve` may show every secret.
fn Kitchen.change(edit self, edit mail: Mail, baker: Size, item: Item, notch: Notch) {
  @bake(edit mail, baker, item, notch)
  @serve(edit mail)
}

fn Kitchen.bake(edit self, edit mail: Mail, baker: Size, item: Item, notch: Notch) {
  @playing().change(baker, item, notch)
  @stop_requests.clear()
  @tell_of_loaf(edit mail, baker, item)
}

// Calls for comparisons of the new loaf, unless it has ended the game.
fn Kitchen.serve(edit self, edit mail: Mail) {
  if @playing().outcome() is some(outcome) { return @finish(edit mail, outcome) }
  @announce(edit mail, @with_whom_to_ask(wording.call_to_compare(@playing().diary.size)))
}

fn Kitchen.compare(edit self, edit mail: Mail, player: Size, earlier: Int, words: Str) {
  remark = @playing().compare(player, earlier, words)
  @announce(edit mail, wording.compares(@seats[player].name, remark))
}

fn Kitchen.ask(edit self, edit mail: Mail, player: Size, typed: Str, earlier: Int) {
  // Everyone is told who asked, and gets the letter that has just gone in the diary.
  spec was = old self
  claim if fails { self == was and mail == old mail }
  claim if succeeds {
    @playing().latest().remarks.last() is some(written) and @has_announced(old mail, mail, [
      wording.asks(@seats[player].name, @names()[written.speaker]),
      wording.answer(@names(), @playing().diary.size, written),
    ])
  }

  relative = @relative_called(typed) else fail Refusal.no_such_relative
  said = @playing().ask(relative, earlier)
  @announce(edit mail, wording.asks(@seats[player].name, @names()[relative]))
  @announce(edit mail, wording.answer(@names(), @playing().diary.size, said))
}

fn Kitchen.skip(edit self, edit mail: Mail, player: Size, now: MonotonicTime) {
  spec was = old self
  claim if succeeds {
    words =
      sent_words(was.names(), @playing().latest().remarks[was.playing().latest().remarks.size..])
    notice = wording.skips(was.seats[player].name, was.names(), was.awaited())
    @has_announced(old mail, mail, [notice] + words)
  }

  waited = now - @waiting_since
  if waited < patience { fail Refusal.too_soon(patience - waited) }

  @announce(edit mail, wording.skips(@seats[player].name, @names(), @awaited()))
  tasters = @playing().tasters()
  if tasters.is_empty() { @playing().pass_turn() } else { @compare_for(edit mail, tasters) }
}

// Returns the players whom the game is waiting for: those yet to compare, or else the baker.
fn Kitchen.awaited(self) -> List<Size> {
  tasters = @playing().tasters()
  if tasters.is_empty() { [@playing().baker] } else { tasters }
}

// Goes on without the players who are away, and calls the next baker once the tasting is over. The
// game stands still while everyone is away.
fn Kitchen.move_on(edit self, edit mail: Mail, now: MonotonicTime) {
  spec was = old self
  claim before Game.compare(_, taster, _, words) { was.is_seated(none, taster) and words == "" }
  claim before Game.pass_turn(played) { was.is_seated(none, played.baker) }
  claim @has_moved_on(was, old mail, mail, now)
  claim @seats == was.seats and @has_game() == was.has_game()
  claim mail.held == (old mail).held
  claim if @has_game() { @playing().extends(was.playing()) }

  if @game is none or @is_empty() { return }
  @waiting_since = now
  @compare_for(edit mail, @playing().tasters().filter(taster => @is_away(taster)))
  if not @playing().tasters().is_empty() { return }

  @find_baker()
  @tell_each(edit mail, @prompts())
}

// Passes the turn on until it reaches a player who is here.
fn Kitchen.find_baker(edit self) {
  spec was = old self
  spec first = was.playing().baker
  proved require @has_game() and not @is_empty()
  claim @has_game() and self == Kitchen { ..was, game: @game }
  claim @playing().extends(was.playing()) and @playing().diary == was.playing().diary
  claim not @is_away(@playing().baker) and @are_away_between(first, @playing().baker)

  while @is_away(@playing().baker) { @playing().pass_turn() }
}

// Without a missing player's comparisons, the others would have no way to satisfy their memory.
fn Kitchen.compare_for(edit self, edit mail: Mail, tasters: [Size]) {
  spec was = old self
  spec said = was.playing().latest().remarks.size
  proved require @has_game()
  claim @has_game() and self == Kitchen { ..was, game: @game }
  claim @playing().extends(was.playing()) and @playing().baker == was.playing().baker
  claim @playing().latest().remarks.size == said + tasters.size
  claim @has_announced(old mail, mail, sent_words(@names(), @playing().latest().remarks[said..]))

  previous = @playing().diary.size - 1
  for at, taster in tasters {
    invariant @has_game() and self == Kitchen { ..was, game: @game }
    invariant @playing().extends(was.playing()) and @playing().baker == was.playing().baker
    invariant @playing().latest().remarks.size == said + at
    invariant @has_announced(
      old mail,
      mail,
      sent_words(@names(), @playing().latest().remarks[said..]),
    )

    remark = @playing().compare(taster, previous, "") catch _ { panic("no comparison was due") }
    @announce(edit mail, wording.sends_word(@names(), remark))
  }
}

// Calls off the game, if nobody who is here has yet to agree.
fn Kitchen.ask_to_stop(edit self, edit mail: Mail, client: ClientId) {
  proved require @has_game()

  spec was = old self
  claim if @has_game() { self == Kitchen { ..was, stop_requests: @stop_requests } }

  // Everyone is told who asked, and then who has yet to agree, or else the ending.
  claim if succeeds {
    asking = wording.asks_to_stop(was.seats[was.seat_of(client)].name)
    answer = if @has_game() {
      wording.yet_to_agree(@names(), @holdouts())
    } else {
      wording.ending(:called_off, was.seats[0].name, @last_page() else "")
    }

    was.has_announced(old mail, mail, [asking, answer])
  }

  @announce(edit mail, wording.asks_to_stop(@seats[@seat_of(client)].name))
  @stop_requests.push_unique(client)

  holdouts = @holdouts()
  if holdouts.is_empty() {
    @playing().call_off()
    @finish(edit mail, :called_off)
  } else {
    @announce(edit mail, wording.yet_to_agree(@names(), holdouts))
  }
}

// Returns the players who are here, and haven't asked to stop.
fn Kitchen.holdouts(self) -> List<Size> {
  claim result.is_empty() == every seat in @seats {
    if seat.client is some(client) { @stop_requests.has(client) }
  }

  holdouts_at(@seats.map(seat => seat.client), @stop_requests)
}

// This is given no keys and no game, so whether a `stop` ends one can't depend on a secret.
fn holdouts_at(clients: [ClientId?], requests: [ClientId]) -> List<Size> {
  var players = List<Size>()
  for player, sitting in clients {
    if sitting is some(client) and not requests.has(client) { players.push(player) }
  }

  players
}

// Ends the game, and leaves the kitchen ready for another.
fn Kitchen.finish(edit self, edit mail: Mail, outcome: Outcome) {
  proved require @game is some(played) and played.outcome() == outcome

  // The last page is of this kitchen's game.
  claim @last_page() == diary.last_page((old self).playing(), (old self).names())

  // It's left for the keys of those who are away, and for no others.
  claim every key: Text {
    was_away = any seat in old @seats { seat.client is none and seat.key == key }
    @ending?.page_for(key) == if was_away { @last_page() } else { none }
  }

  claim mail.held == if @ending?.was_missed() == true { @ending } else { (old mail).held }

  absent_keys = @seats.filter(seat => seat.client is none).map(seat => seat.key)
  ended = Ending(diary.last_page(@playing(), @names()), absent_keys)
  @announce(edit mail, wording.ending(outcome, @seats[0].name, ended.page))
  if ended.was_missed() { mail.hold(ended) }

  @ending = ended
  @game = none
  @stop_requests.clear()
  @seats.retain(seat => seat.client is not none)
}
