// stay-quotes --listen HOST:PORT --hotels FILE [--updates FOLDER]
//
// Prices hotel stays, and streams the offers over TCP. README.md has the protocol and the format of
// the file.
import cli
import cores
import net
import tasks
import server/listener
import server/saved_state
import ./catalog { Catalog }
import ./protocol { Reply, Update, refusal }
import ./saved
import ./talk

data Options is cli.Cli {
  listen: net.Address,  // where clients connect
  hotels: cli.File,     // the JSON file of hotels and their rates
  updates: cli.File?,   // the folder that keeps updates, which are refused without one
}

// The exit code is 2 for a bad option, or a file of hotels that's bad or has changed under its
// updates. It's 3 if the folder is in use, 4 if it's damaged, and 1 for any other failure.
fn main() {
  Options { listen: address, hotels: file, updates: kept_in } = cli.read<Options>("stay-quotes")
  if kept_in is some(folder) {
    with saved_state.Store = saved.database.open_in(folder.path()) {
      rates = saved.Rates.load(file.path())
      saved.database.upkeep()
        .run(() => serve(address, () => rates.newest(), updates => rates.save(updates)))
    }
  } else {
    hotels = Frozen.of(Catalog(catalog.File.read(file.path())))
    serve(
      address,
      () => hotels,
      updates => updates.map(
        update => refusal(update.id, :read_only, "the server has no --updates")
      ),
    )
  }
}

fn serve(
  address: net.Address,
  newest: concurrent fn() -> Frozen<Catalog>,
  save: concurrent fn([read Update]) -> List<Reply>?,
) {
  cores.each(cores.count(), _ => {
    has_listened = listener.serve(
      address.host,
      address.port,
      talk.options,
      port => Console.line("listening on {address.line_with_port(port)}"),
      connection => talk.handle_connection(edit connection, newest, save),
      talk.send_goodbye,
    )
    if not has_listened { tasks.quit(1) }
  })
}
