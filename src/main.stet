// mouth-charts --listen HOST:PORT [--data DIR]
//
// Chooses a stop-motion puppet's mouth for every frame of dialogue. README.md has the protocol.
import cli
import net
import shared_state
import system
import tasks
import server/listener
import server/saved_state
import ./calls
import ./charts { Chart, Scene }
import ./opening { open_store }
import ./planner
import ./plans { Plans, Shelf }
import ./saving
import ./sessions { Audience, Sessions }
import ./studio { database }
import ./talk

// Only an `unpin` call can save anything without the rule that keeps pins in place.
claim never uses saved_state.Database.write
claim never uses saved_state.Database.change except [saving.save, saving.save_unpin]
claim never uses saving.save_unpin except [calls.carry_out_edit]

// Its changes panic when memory is nearly full, even one that only records that something failed.
claim never uses shared_state.change

data Options is cli.Cli {
  listen: net.Address,  // where clients connect
  data: cli.File?,      // the folder that holds the puppets and shots (data by default)
}

fn listen(address: net.Address, plan: concurrent fn(Scene) -> Chart?) {
  has_listened = listener.serve(
    address.host,
    address.port,
    talk.options,
    port => Console.line("listening on {address.line_with_port(port)}"),
    connection => talk.handle_connection(edit connection),
    talk.send_goodbye,
    background: () => planner.run(plan),
  )
  if not has_listened { tasks.quit(1) }
}

fn serve(plan: concurrent fn(Scene) -> Chart?) {
  system.private_file_modes()  // so that this machine's other users can't read what it saves
  options = cli.read<Options>("mouth-charts")
  folder: Path = options.data?.path() else "data"
  with saved_state.Store = open_store(folder), Audience = Sessions(), Shelf = Plans() {
    database.upkeep().run(() => listen(options.listen, plan))
  }
}

fn main() { serve(planner.plan_aside) }
