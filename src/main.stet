import cli

// Finds slow leaks in tire pressure sensor logs.
data Options {}

Options is cli.Cli

fn main() -> u8 {
  _ = cli.read<Options>("slow-leaks") catch e { return cli.report(e) }
  0
}
