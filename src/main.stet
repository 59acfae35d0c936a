// unfinished OLD NEW
import cli

// Learns the pattern behind similar edits to Python code, and finds the places that were missed.
data Options { before: cli.File, after: cli.File }

Options is cli.Cli { before as "OLD", after as "NEW" }

fn main() -> u8 {
  _ = cli.read<Options>("unfinished") catch e { return cli.report(e) }
  0
}
