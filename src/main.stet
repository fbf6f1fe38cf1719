// The Way She Made It: a server for a cooperative game about a lost bread recipe.

import cli
import net
import tasks
import server/listener
import ./game { Game }
import ./kitchen { Kitchen }
import ./state { Outbox, Shared, State }
import ./talk

// A game only moves through these functions, whose claims say who may move it.
claim never uses Game.change except [Kitchen.act]
claim never uses Game.ask except [Kitchen.act]
claim never uses Game.call_off except [Kitchen.act]
claim never uses Game.compare except [Kitchen.act, Kitchen.move_on]
claim never uses Game.pass_turn except [Kitchen.act, Kitchen.move_on]

// Only a kitchen's mail reaches an outbox, apart from the goodbye to a displaced connection.
claim never uses Outbox.add except [State.deliver, state.Client.dismiss]

// Each connection acts, and reads its mail, under the id that it was given when it connected.
claim before State.join(_, _, client, _, _, _) inside talk.handle_connection {
  State.connect returned client
}

claim before State.rejoin(_, _, client, _, _) inside talk.handle_connection {
  State.connect returned client
}

claim before State.act(_, _, client, _) inside talk.handle_connection {
  State.connect returned client
}

claim before State.take_outbox(_, client) inside talk.handle_connection {
  State.connect returned client
}

data Options is cli.Cli {
  listen: net.Address,  // where players connect
}

// The exit code is 2 for a bad option, and 1 for any other failure.
fn main() {
  Options { listen: address } = cli.read<Options>("the-way-she-made-it")
  with Shared = state.new() {
    has_listened = listener.serve(
      address.host,
      address.port,
      talk.options,
      port => Console.line("listening on {address.line_with_port(port)}"),
      connection => talk.handle_connection(edit connection),
      talk.send_goodbye,
    )
    if not has_listened { tasks.quit(1) }
  }
}
