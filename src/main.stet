// membership STORE [SCRIPT]
//
// Exits with 1 if the store can't be used, and with 2 if the command line or the script can't.
// Otherwise it exits with 3 if a join was refused.
import cli
import io
import system
import ./cleanup { drops_only_checked }
import ./script { Command }
import ./session
import ./store { LockedStore, Store }

// No command takes away a committed version, unless a newer one of that record is committed.
claim before LockedStore.save(_, file, now) {
  last Store.load(_, from) returned was and from == file and now.keeps_committed(was)
}

// Nor without raising the file's count of removals, which never goes back.
claim before LockedStore.save(_, _, now) {
  last Store.load returned was and now.counts_removals(was)
}

// A committed version has the list that it was placed with, until every version on that list has
// been accounted for in its own file.
claim before LockedStore.save(_, _, now) {
  last Store.load returned was and drops_only_checked(was, now)
}

// `LockedStore.save` is the only one of these that writes a room's file or a user's.
claim never uses files except [
  files.read,
  Store.open_or_create,
  Store.lock,
  LockedStore.begin,
  LockedStore.save_settled_below,
  LockedStore.save,
]

// Runs a script of writers and readers against the chat memberships in the folder STORE.
data Options {
  store: cli.File,
  script: cli.File?,  // standard input is read if there's no SCRIPT and no -e
  lines: List<Text>,  // run this line of script, such as "join ann general" or "read user:ann"
} where script is none or lines.is_empty(), "give a SCRIPT or -e, but not both"

Options is cli.Cli { store as "STORE", script as "SCRIPT", lines as "-e LINE" }

fn load_script(options: Options) -> List<Command> {
  if not options.lines.is_empty() { return script.parse(options.lines.join("\n")) }
  script.parse(io.reader_or_stdin(options.script?.path()).read_all())
}

fn run(folder: Path, commands: [Command]) -> session.Outcome {
  writes = commands.any(command => command.changes_store())
  session.run(if writes { Store.open_or_create(folder) } else { Store.open(folder) }, commands)
}

fn report_error(exit_code: u8, message: Str) -> u8 {
  io.report(exit_code, "membership: {system.unquoted_line(message)}")
}

fn main() -> u8 {
  options = cli.read<Options>("membership") catch e { return cli.report(e) }
  commands = load_script(options) catch e { return report_error(2, "{e}") }
  outcome = run(options.store.path(), commands) catch e { return report_error(1, "{e}") }
  if outcome == :some_refused { 3 } else { 0 }
}
