// What the rules have to tell the players. They only write it down, and state.stet delivers it.

// One connection. Ids aren't used again.
pub type ClientId = distinct Int

pub data Letter { to: ClientId, text: Text }
pub type Mail { pub readonly letters: List<Letter> = [] }

pub fn Mail.new() -> Mail { Mail {} }

pub fn Mail.send(edit self, to: ClientId, text: Str) { @letters.push(Letter { to, text }) }
