// Drives one kitchen without a server, so that a test can choose the deal and the time.
import /src/command { Action }
import /src/kitchen { Kitchen }
import /src/mail { ClientId, Mail }

pub data Member {
  name: Text,
  key: Text,
  client: ClientId,
  earlier: List<Text> = [],  // what they were told before the latest call
}

// A player's number is their position in `players`. A test that has someone lose their seat, and
// plays on, removes them from that list itself.
pub data Family {
  kitchen: Kitchen = Kitchen(),
  now: MonotonicTime,
  seed: Int,  // deals the next game
  players: List<Member> = [],
  relatives: List<Text> = [],
  mail: Mail = Mail(),  // from the latest call
  connection_count: Int = 0,
}

pub fn Family.new(seed: Int = 0) -> Family { Family { now: Clock.monotonic(), seed } }

pub fn Family.join(edit self, name: Str) {
  @file_mail()
  member = Member { name, key: "key-{@seed}-{name}", client: @connect() }
  @kitchen.join(edit @mail, member.client, name, member.key)
  @players.push(member)
}

pub fn Family.leave(edit self, player: Int) {
  @file_mail()
  @kitchen.leave(edit @mail, @players[player].client, @now)
}

pub fn Family.rejoin(edit self, player: Int) {
  @file_mail()
  client = @connect()
  @players[player].client = client
  _ = @kitchen.rejoin(edit @mail, client, @players[player].key, @now)
}

pub fn Family.act(edit self, player: Int, action: Action) {
  @file_mail()
  @kitchen.act(edit @mail, @players[player].client, action, @now, @seed)
}

pub fn Family.invite(edit self, name: Str) {
  @act(0, :invite(name))
  @relatives.push(name)
}

pub fn Family.name(self, player: Int) -> Str { @players[player].name }

// Returns what the latest call told the player.
pub fn Family.heard(self, player: Int) -> Text { @players[player].share_of(@mail).join("\n") }

// Returns all that the player has been told, on any of their connections.
pub fn Family.ever_heard(self, player: Int) -> Text {
  (@players[player].earlier + @players[player].share_of(@mail)).join("\n")
}

fn Member.share_of(self, mail: Mail) -> List<Text> {
  mail.messages.filter(message => message.to == @client).map(message => message.text)
}

fn Family.file_mail(edit self) {
  sent = replace(edit @mail, Mail())
  for edit member in @players { member.earlier.append(member.share_of(sent)) }
}

fn Family.connect(edit self) -> ClientId {
  @connection_count += 1
  ClientId(@connection_count)
}
