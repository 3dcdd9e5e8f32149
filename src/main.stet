// drought-scans --listen HOST:PORT [--workers N]
//
// Scans genetic markers for links to a trait, and judges the highest peak by shuffling.
import cli
import cores
import net
import tasks
import server/listener
import ./talk

data Options is cli.Cli {
  listen: net.Address,     // where callers connect
  workers: talk.Workers?,  // how many calls are worked on at once, by default one for each core
}

// The exit code is 2 for a bad option, and 1 for any other failure.
fn main() {
  Options { listen: address, workers: chosen } = cli.read<Options>("drought-scans")
  workers = chosen else cores.count()
  has_listened = listener.serve(
    address.host,
    address.port,
    talk.options,
    port => Console.line("listening on {address.line_with_port(port)}"),
    connection => talk.handle_connection(edit connection, workers),
    talk.send_goodbye,
  )
  if not has_listened { tasks.quit(1) }
}
