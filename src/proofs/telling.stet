// Words for kitchen.stet's claims about who is told what.
part of kitchen

spec fn Kitchen.player_at(self, client: ClientId) -> Int? {
  @seats.find_where(seat => seat.client == client)
}

// Whether everyone in the kitchen was sent just these texts, and nobody else was sent any.
spec fn Kitchen.has_announced(self, before: Mail, after: Mail, texts: [Text]) -> Bool {
  every client: ClientId {
    after.texts_for(client)
      == before.texts_for(client) + if @has_client(client) { texts } else { [] }
  }
}

// What a client gets, when there's a text for each seat.
spec fn Kitchen.share_of(self, texts: [Text], client: ClientId) -> [Text] {
  if @player_at(client) is some(player) and player < texts.size { [texts[player]] } else { [] }
}

spec fn sent_words(names: [Text], remarks: [Remark]) -> [Text] {
  remarks.map(said => wording.sends_word(names, said))
}

// Whether everyone is away from `first` up to, but not including, `end`, going round the table.
spec fn Kitchen.are_away_between(self, first: Int, end: Int) -> Bool {
  every player, seat in @seats {
    is_between = if first <= end { first <= player < end } else { player >= first or player < end }
    if is_between { seat.client is none }
  }
}

// All that `move_on` changes and sends, given the remarks that it adds to the diary.
spec fn Kitchen.has_moved_on(
  self,
  was: Kitchen,
  before: Mail,
  after: Mail,
  now: MonotonicTime,
) -> Bool {
  opaque
  if not was.has_game() or was.is_empty() { return self == was and after == before }
  if not @has_game() or not @playing().extends(was.playing()) { return false }
  if self != Kitchen { ..was, game: @game, waiting_since: now } { return false }

  (first, baker) = (was.playing().baker, @playing().baker)
  words = sent_words(@names(), @playing().latest().remarks[was.playing().latest().remarks.size..])
  if not @playing().tasters().is_empty() {
    return baker == first and @has_announced(before, after, words)
  }

  not @is_away(baker)
    and @are_away_between(first, baker)
    and @prompts() returns _
    and every client: ClientId {
      after.texts_for(client)
        == before.texts_for(client)
          + (if @has_client(client) { words } else { [] })
          + @share_of(@prompts(), client)
    }
}
