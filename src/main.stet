// stay-quotes --listen HOST:PORT --hotels FILE
//
// Prices hotel stays, and streams the offers over TCP. README.md has the protocol and the format of
// the file.
import cli
import cores
import net
import settings
import tasks
import server/listener
import ./catalog { Catalog }
import ./talk

data Options is cli.Cli {
  listen: net.Address,  // where clients connect
  hotels: cli.File,     // the JSON file of hotels and their rates
}

// The exit code is 2 for a bad option or a bad file of hotels, and 1 for any other failure.
fn main() {
  Options { listen: address, hotels: file } = cli.read<Options>("stay-quotes")
  hotels = Catalog(settings.json_file<catalog.File>(file.path()))
  cores.each(cores.count(), _ => {
    has_listened = listener.serve(
      address.host,
      address.port,
      talk.options,
      port => Console.line("listening on {address.line_with_port(port)}"),
      connection => talk.handle_connection(edit connection, hotels),
      talk.send_goodbye,
    )
    if not has_listened { tasks.quit(1) }
  })
}
