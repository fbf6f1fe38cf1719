// What the rules have to tell the players. They only write it down, and state.stet delivers it.
import ./ending { Ending }

// One connection. Ids aren't used again.
pub type ClientId = distinct Int

pub data Message { to: ClientId, text: Text }

pub type Mail {
  pub readonly messages: List<Message> = [],
  pub readonly held: Ending? = none,  // for the players who were away when their game ended
}

pub fn Mail.new() -> Mail { Mail {} }

pub spec fn Mail.texts_for(self, client: ClientId) -> [Text] {
  opaque

  @messages.filter(message => message.to == client).map(message => message.text)
}

pub fn Mail.send(edit self, to: ClientId, text: Str) {
  spec was = old self
  claim @texts_for(to) == was.texts_for(to) + [text]
  claim every other: ClientId { other == to or @texts_for(other) == was.texts_for(other) }

  @messages.push(Message { to, text })
}

pub fn Mail.hold(edit self, take missed: Ending) {
  claim every client: ClientId { @texts_for(client) == (old self).texts_for(client) }

  @held = missed
}
