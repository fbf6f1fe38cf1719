// One family's kitchen: who has a seat, and what each of them is told.
import unicode
import ./command { Action }
import ./mail { ClientId, Mail }

// The seats are given out in this order.
const roles: List<Text> = [
  "her husband", "her daughter", "her son", "her granddaughter", "her brother", "her sister",
]

data Seat { name: Text, client: ClientId }

pub type Kitchen { seats: List<Seat> = [] }

pub type Refusal = name_taken | full

pub Refusal is Shown {
  fn text(self) -> Text {
    match self {
      :name_taken => "someone in that kitchen already has that name."
      :full => "all {roles.size} seats in that kitchen are taken."
    }
  }
}

pub fn Kitchen.new() -> Kitchen { Kitchen {} }

pub fn Kitchen.is_empty(self) -> Bool { @seats.is_empty() }

pub fn Kitchen.join(edit self, edit mail: Mail, client: ClientId, name: Str) {
  key = unicode.name_key(name)
  if @seats.any(seat => unicode.name_key(seat.name) == key) { fail Refusal.name_taken }
  if @seats.size >= roles.size { fail Refusal.full }

  @seats.push(Seat { name, client })
  @announce(edit mail, "{name} comes in. In the kitchen: {@family()}.")
}

pub fn Kitchen.leave(edit self, edit mail: Mail, client: ClientId) {
  seat = @seats.remove(@seat_of(client))
  @announce(edit mail, "{seat.name} goes home.")
}

pub fn Kitchen.act(edit self, edit mail: Mail, client: ClientId, action: Action) {
  player = @seat_of(client)
  match action {
    :say(words) => @announce(edit mail, "{@seats[player].name} says: {words}")
  }
}

fn Kitchen.seat_of(self, client: ClientId) -> Size {
  @seats.find_where(seat => seat.client == client) else panic("the client has no seat here")
}

fn Kitchen.family(self) -> Text {
  List.filled_by(@seats.size, player => "{@seats[player].name} ({roles[player]})").join(", ")
}

fn Kitchen.announce(self, edit mail: Mail, text: Str) {
  for seat in @seats { mail.send(seat.client, text) }
}
