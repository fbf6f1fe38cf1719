// Handles one connection: it sends the player their mail, and runs the lines that they type.
import net
import shared_state
import server/listener
import ./command { Command }
import ./layout
import ./mail { ClientId }
import ./pages
import ./state { Shared, Warning }
import ./wording

const max_line_size = 512

pub const options: listener.Options = listener.Options {
  idle_timeout: 2h,  // A player may be waiting for the rest of the family to arrive.
  shutdown_timeout: 4s,
  files_per_connection: 0,
  memory_per_connection: 2 * state.max_outbox_size,
}

const welcome = """
  THE WAY SHE MADE IT

  Marta baked the same bread every Sunday for forty years, and never needed
  to look at the card. Now the card is all that's left, and it is smudged.
  Each of you remembers one thing about her loaf.

  Type: join KITCHEN NAME   (such as: join novak Ann), or: help
  """

// However the connection ends, even in a panic, its Visit is dropped, and that runs the cleanup.
unique type Visit { client: ClientId } cleanup disconnect(client)

fn disconnect(client: ClientId) {
  shared_state.change(Shared, (shared, tx) => shared.disconnect(edit tx, client))
}

pub fn handle_connection(edit connection: listener.Connection) {
  visit = Visit { client: shared_state.change(Shared, (shared, _) => shared.connect()) }
  var warning: Warning? = none
  connection.send(layout.for_screen(welcome))
  loop {
    outbox = shared_state.change(Shared, (shared, _) => shared.take_outbox(visit.client))
    connection.send(outbox.text)
    if outbox.is_last { return }

    line = read_line_or_mail(edit connection, visit.client) else continue
    match answer(visit.client, line, edit warning) {
      :by_mail => {}
      :reply(text) => connection.send(layout.for_screen(text))
      :farewell(text) => return connection.send(layout.for_screen(text))
    }
  }
}

// Returns none if there's no line to run, which is usually because mail has arrived.
fn read_line_or_mail(edit connection: listener.Connection, client: ClientId) -> List<u8>? {
  connection.mark_idle()  // A shutdown doesn't wait for a connection that is between commands.
  connection.read_line_or(
    max_line_size,
    state.mail_for(client),
    () => shared_state.read(Shared, shared => shared.has_mail(client)),
  ) catch :too_long {
    connection.skip_line()
    connection.send("Sorry, that line is too long.\n")
    none
  }
}

type Answer = by_mail | reply(Text) | farewell(Text)

// A warning is kept for the connection's next `join`, which uses it up even if it's mistyped.
fn answer(client: ClientId, line: [u8], edit warning: Warning?) -> Answer {
  typed = command.parse(line) catch bad {
    if bad.is_join { warning = none }
    return sorry("{bad.mistake}")
  }

  run(client, typed else return :by_mail, edit warning) catch refusal { sorry("{refusal}") }
}

fn sorry(reason: Str) -> Answer { :reply("Sorry, {reason}") }

fn run(client: ClientId, typed: Command, edit warning: Warning?) -> Answer {
  match typed {
    :help => :reply(command.help)
    :tips => :reply(pages.tips())
    :quit => :farewell("Goodbye.")
    :join(kitchen, name) => join(client, kitchen, name, edit warning)
    :rejoin(kitchen, key) => rejoin(client, kitchen, key)
    :act(action) => {
      shared_state.change(Shared, (shared, tx) => shared.act(edit tx, client, action))
      :by_mail
    }
  }
}

fn join(client: ClientId, kitchen: Str, name: Str, edit warning: Warning?) -> Answer {
  warned = warning.take()
  joining =
    shared_state.change(Shared, (shared, tx) => shared.join(edit tx, client, kitchen, name, warned))
  match joining {
    :seated => :by_mail
    :warned(given) => {
      warning = given
      sorry("{given}")
    }
  }
}

fn rejoin(client: ClientId, kitchen: Str, key: Str) -> Answer {
  match shared_state.change(Shared, (shared, tx) => shared.rejoin(edit tx, client, kitchen, key)) {
    :seated => :by_mail
    :missed_ending(last_page) => :reply(wording.game_over(last_page))
  }
}

// The listener calls this whenever a connection ends, unless handle_connection returned normally.
pub fn send_goodbye(socket: net.Conn, reason: listener.EndReason) {
  match reason {
    :full => _ = Net.write(socket, "The server is full. Please try later.\n")
    :draining => _ = Net.write(socket, "The server is closing. Goodbye.\n")
    :idle => _ = Net.write(socket, "You've been quiet for a long time. Goodbye.\n")
    :too_long | :stopped(_) | :closed | :aborted => {}
  }
}
