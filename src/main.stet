// The command line. It chooses the hidden settings, and is the only module that sees both them and
// the detective.
import cli
import ./layout { BlockSize, InlineLimit, Layout, Mapping, Placement }

// Deduces a sealed file system's layout from its disk traffic.
data Options {
  seed: Int = 1,               // chooses each hidden setting that isn't given below
  block_size: BlockSize?,      // hide this block size
  inline_limit: InlineLimit?,  // hide this limit on the bytes kept in a file's record
  mapping: Mapping?,           // hide this scheme: pointers:N:W, extents:N or chain:W
  placement: Placement?,       // hide this policy
  command: Command,
}

type Command =
  | unseal  // print the hidden settings

Options is cli.Cli {
  block_size as "--block-size BYTES",
  inline_limit as "--inline-limit BYTES",
  mapping as "--mapping SCHEME",
  placement as "--placement",
  command as "COMMAND"
}

fn Options.hidden_layout(self) -> Layout {
  seeded = Layout.from_seed(@seed)
  Layout {
    block_size: @block_size else seeded.block_size,
    inline_limit: @inline_limit else seeded.inline_limit,
    mapping: @mapping else seeded.mapping,
    placement: @placement else seeded.placement,
  }
}

fn unseal(hidden: Layout) {
  Console.print("Block size: {hidden.block_size}")
  Console.print("Inline limit: {hidden.inline_limit}")
  Console.print("Mapping: {hidden.mapping}")
  Console.print("Placement: {hidden.placement.label}")
}

fn main() -> u8 {
  options = cli.read<Options>("deduce") catch e { return cli.report(e) }
  match options.command {
    :unseal => unseal(options.hidden_layout())
  }

  0
}
