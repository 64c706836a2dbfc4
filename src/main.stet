// collector --listen HOST:PORT --config FILE [--data DIR]
//
// Collects a site's Content Security Policy violation reports. README.md has the protocol.
// FRONT_TOKENS and DEVELOPER_TOKENS each hold `name:token` pairs, separated by commas.
import cli
import net
import settings
import system
import tasks
import server/config
import server/listener
import server/saved_state
import ./access { Access }
import ./expiry
import ./renaming
import ./site { Site }
import ./state { database }
import ./talk

// Reports and rulings are saved and removed in no other way, and nothing else reads them.
claim never uses saved_state.Database.change except [
  talk.save,
  talk.save_ruling,
  expiry.remove_expired,
]

claim never uses saved_state.Database.state except [talk.answer, expiry.remove_expired]
claim never uses saved_state.Database.read
claim never uses saved_state.Database.write
claim never uses saved_state.Database.watch
claim never uses talk.save except [talk.handle_connection]
claim never uses talk.save_ruling except [talk.handle_connection]
claim never uses talk.answer except [talk.handle_connection]

data Options is cli.Cli {
  listen: net.Address,  // where front servers and developers connect
  config: cli.File,     // the owner's settings, in JSON
  data: cli.File?,      // the folder that holds the reports and rulings (data by default)
}

fn run_listener(address: net.Address, tokens: Access, site: Site) {
  has_listened = listener.serve(
    address.host,
    address.port,
    talk.options,
    port => Console.line("listening on {address.line_with_port(port)}"),
    connection => talk.handle_connection(edit connection, tokens, site),
    talk.send_goodbye,
    background: () => expiry.run(site.retention),
  )
  if not has_listened { tasks.quit(1) }
}

// The exit code is 2 for a bad setting, 3 if the data is in use, 4 if it's damaged, and 1 for any
// other failure.
fn main() {
  // Nobody is served unless the former names have passed their check.
  claim before run_listener(_, tokens, site) {
    any renaming.check(formerly, fronts) returned _ {
      identical(formerly, site.formerly) and identical(fronts, tokens.front_names())
    }
  }

  system.private_file_modes()  // so that this machine's other users can't read the reports
  options = cli.read<Options>("collector")
  site = settings.json_file<Site>(options.config.path())
  tokens = access.from_env()
  if tokens.front_names().size < site.bar.fronts {
    fail config.exit_error(2, "FRONT_TOKENS has to name at least {site.bar.fronts} fronts")
  }

  renaming.check(site.formerly, tokens.front_names()) catch invalid {
    fail config.exit_error(2, invalid.text())
  }

  data: Path = options.data?.path() else "data"
  with saved_state.Store = database.open_in(data) {
    database.upkeep().run(() => run_listener(options.listen, tokens, site))
  }
}
