// Who is sent what. This chooses each player's pages and prompts, and addresses their mail.
part of kitchen

fn Kitchen.announce(self, edit mail: Mail, text: Str) {
  claim @has_announced(old mail, mail, [text])

  @tell_each(edit mail, List.filled(@seats.size, copy text))
}

// There's a text for each seat, and it goes to whoever is sitting there.
fn Kitchen.tell_each(self, edit mail: Mail, texts: [Text]) {
  require texts.size == @seats.size

  claim every client: ClientId {
    mail.texts_for(client) == (old mail).texts_for(client) + @share_of(texts, client)
  }

  for player, seat in @seats {
    if seat.client is some(client) { mail.send(client, texts[player]) }
  }
}

fn Kitchen.tell_notes(self, edit mail: Mail) {
  claim every client: ClientId {
    mail.texts_for(client)
      == (old mail).texts_for(client)
        + if @player_at(client) is some(player) { [@notes(player)] } else { [] }
  }

  @tell_each(edit mail, List.filled_by(@seats.size, player => @notes(player)))
}

// Tells everyone what was changed, and each player how the new loaf tastes to them.
fn Kitchen.tell_of_loaf(self, edit mail: Mail, baker: Size, item: Item) {
  claim every client: ClientId {
    mail.texts_for(client)
      == (old mail).texts_for(client)
        + if @player_at(client) is some(player) {
          [wording.bakes(@seats[baker].name, item, @playing().diary), @taste(player)]
        } else {
          []
        }
  }

  @announce(edit mail, wording.bakes(@seats[baker].name, item, @playing().diary))
  @tell_each(edit mail, List.filled_by(@seats.size, player => @taste(player)))
}

fn Kitchen.welcome_back(self, edit mail: Mail, client: ClientId, player: Size) {
  claim every reader: ClientId {
    mail.texts_for(reader)
      == (old mail).texts_for(reader)
        + (if @has_client(reader) { [wording.is_back(@seats[player].name)] } else { [] })
        + (if reader == client and @has_game() { [@recap(), @notes(player)] } else { [] })
  }

  @announce(edit mail, wording.is_back(@seats[player].name))
  if not @has_game() { return }
  mail.send(client, @recap())
  mail.send(client, @notes(player))
}

fn Kitchen.family(self) -> Text { wording.family(@names(), @seats.size) }

fn Kitchen.card_page(self) -> Text { pages.smudged_card(@playing().card(), @playing().diary) }

fn Kitchen.diary_so_far(self) -> Text { diary.entries(@playing().diary, @names(), @seats.size) }

fn Kitchen.diary_page(self) -> Text {
  if @has_game() { return @diary_so_far() }
  @ending?.page else fail Refusal.not_started
}

fn Kitchen.recap(self) -> Text { "\n{@diary_so_far()}\n\n{@card_page()}\n" }

fn Kitchen.notes(self, player: Size) -> Text {
  pages.private_notes(@playing().memory_of(player), @playing().diary)
}

fn Kitchen.taste(self, player: Size) -> Text {
  played = @playing()
  pages.private_taste(played.memory_of(player), played.diary.size, played.latest().recipe)
}

fn Kitchen.prompts(self) -> List<Text> {
  claim result.size == @seats.size
  claim every player, text in result { text == "\n{@prompt(player)}" }

  List.filled_by(@seats.size, player => "\n{@prompt(player)}")
}

fn Kitchen.prompt(self, player: Size) -> Text { @with_whom_to_ask(@call_to(player)) }

// Tells a player what the game is waiting for.
fn Kitchen.call_to(self, player: Size) -> Text {
  played = @playing()
  if played.owes_comparison(player) { return wording.call_to_compare(played.diary.size) }

  tasters = played.tasters()
  if not tasters.is_empty() { return wording.waiting_for(@names(), tasters) }
  if player == played.baker { return wording.call_to_bake(played.diary.size + 1) }
  wording.whose_turn(@seats[played.baker].name, played.diary.size + 1)
}

// Adds a line that names the relatives who can be asked, if there are any.
fn Kitchen.with_whom_to_ask(self, call: Str) -> Text {
  relatives = @playing().correspondents()
  if relatives.is_empty() { return call }
  "{call}\n{wording.call_to_ask(@names(), relatives, @playing().diary.size)}"
}
