// chamber --port N [--data DIR] [--speed N]
//
// A simulated vacuum chamber that coats lenses. README.md lists the commands.
import cli
import net
import system
import tasks
import server/listener
import server/saved_state
import ./clock
import ./commands
import ./controller { Controller }
import ./state { State, database }
import ./talk

// Only a client's command works a control or deletes a batch, and only the clock makes time pass.
claim never uses Controller.operate except [commands.run]
claim never uses Controller.start except [commands.run]
claim never uses Controller.abort except [commands.run]
claim never uses Controller.unload except [commands.run]
claim never uses State.delete_batch except [commands.run]
claim never uses commands.run except [talk.respond]
claim never uses Controller.tick except [State.advance, State.is_at_rest]
claim never uses State.advance except [clock.run]

data Options is cli.Cli {
  port: net.Port,          // where to listen, on this machine
  data: cli.File?,         // the folder that holds the chamber's state (data by default)
  speed: clock.Speed = 1,  // how many times faster than real time the chamber runs
}

fn serve(options: Options) {
  has_listened = listener.serve(
    "127.0.0.1",
    options.port,
    talk.options,
    port => Console.line("listening on 127.0.0.1:{port}"),
    connection => talk.handle_connection(edit connection),
    talk.send_goodbye,
    background: () => clock.run(options.speed),
  )
  if not has_listened { tasks.quit(1) }
}

fn main() {
  system.private_file_modes()
  options = cli.read<Options>("chamber")
  folder: Path = options.data?.path() else "data"
  with saved_state.Store = database.open_in(folder) { database.upkeep().run(() => serve(options)) }
}
