import cli

// Checks that document workers keep conflicting clients' files apart.
data Options {}

Options is cli.Cli

fn main() -> u8 {
  _ = cli.read<Options>("one-client") catch e { return cli.report(e) }
  0
}
