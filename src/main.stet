// The command line. It chooses the hidden settings, and is the only module that sees both them and
// the detective.
import cli
import io
import ./advice { Budget, advise }
import ./calls { Call, Observation, Refusal, Volume }
import ./detective { investigate }
import ./explanation { Explanation, NoFit }
import ./layout { BlockSize, InlineLimit, Layout, Mapping, Mebibytes, Placement }
import ./recording { BadLine, Recording }
import ./report { report, trace_report }
import ./script { Script }
import ./simulator/file_system { FileSystem }

// Deduces a sealed file system's layout from its disk traffic.
data Options {
  seed: Int = 1,               // chooses each hidden setting that isn't given below
  block_size: BlockSize?,      // hide this block size
  inline_limit: InlineLimit?,  // hide this limit on the bytes kept in a file's record
  mapping: Mapping?,           // hide this scheme: pointers:N:W, extents:N or chain:W
  placement: Placement?,       // hide this policy
  volume: Mebibytes = 1024,    // the volume's size
  command: Command,
}

type Command =
  | probe(Probe)           // run experiments, and print the findings with their evidence
  | repeat(calls: Script)  // make an experiment's calls, and print their traffic
  | unseal                 // print the hidden settings
  | explain                // read a trace from standard input, and print what it shows
  // read a trace from standard input, and print an experiment to run next, cut to any --budget
  | suggest(Suggest)

data Probe {
  budget: Size?,  // make at most this many calls
}

Probe is cli.Cli { budget as "--budget CALLS" }

data Suggest {
  budget: Budget?,  // cut the experiment to at most this many calls
}

Suggest is cli.Cli { budget as "--budget CALLS" }

Options is cli.Cli {
  block_size as "--block-size BYTES",
  inline_limit as "--inline-limit BYTES",
  mapping as "--mapping SCHEME",
  placement as "--placement",
  volume as "--volume MIB",
  command as "COMMAND"
}

fn Options.hidden_layout(self) -> Layout {
  seeded = Layout.from_seed(@seed)
  Layout {
    block_size: @block_size else seeded.block_size,
    inline_limit: @inline_limit else seeded.inline_limit,
    mapping: @mapping else seeded.mapping,
    placement: @placement else seeded.placement,
  }
}

fn unseal(hidden: Layout) {
  Console.print("Block size: {hidden.block_size}")
  Console.print("Inline limit: {hidden.inline_limit}")
  Console.print("Mapping: {hidden.mapping}")
  Console.print("Placement: {hidden.placement.label}")
}

fn probe(budget: Size?) {
  // It prints the report of one investigation and nothing else, and makes no calls of its own.
  claim investigate.calls.size == 1
  claim any investigate(given) returned conclusion {
    given == budget and io.printed() == "{report(conclusion).trim_end()}\n"
  }

  claim never uses Volume except [investigate]

  Console.print(report(investigate(budget)).trim_end())
}

// Stops at the first call that's refused, as an experiment does.
fn repeat(script: Script) {
  // Each run begins on a blank volume. Its trace has to show that, since it may follow another's.
  if script.first_call() is some(first) and first is not :format { show(:format) }
  script.each_call(call => show(call))
}

// Makes the call and prints its traffic, and then fails if it was refused.
fn show(call: Call) {
  outcome = Volume.perform(call)
  Console.print("{Observation { call, outcome }}")
  if outcome.refusal is some(refusal) { fail refusal }
}

// Reads a trace from standard input, and prints what `respond` makes of it.
fn with_trace(volume: Mebibytes, respond: fn(Explanation)) -> u8 {
  input = io.read_stdin() catch e { return io.report(2, "deduce: {e}") }
  recording = Recording.parse(input.utf8_lossy()) catch BadLine(bad) {
    return io.report(2, "deduce: line {bad.number}: {bad.flaw.message}")
  }

  explanation = Explanation(recording, volume) catch NoFit(misfit) {
    return io.report(1, "deduce: line {misfit.line}: no layout gives the trace as far as this")
  }

  respond(explanation)
  0
}

fn explain(volume: Mebibytes) -> u8 uses Stdin, Console, Log {
  with_trace(volume, explanation => Console.print(trace_report(explanation).trim_end()))
}

fn suggest(volume: Mebibytes, budget: Budget?) -> u8 uses Stdin, Console, Log {
  // It prints nothing but one experiment that was advised for this budget.
  claim io.printed() == "" or any advise(_, given) returned :run(script) {
    given == budget and io.printed() == "{script}\n"
  }

  with_trace(volume, explanation => {
    match advise(explanation.candidates, budget) {
      :run(script) => Console.print("{script}")
      :settled => {}
      :volume_too_small =>
        Log.line("deduce: no experiment that it knows would narrow this on so small a volume")
      :budget_too_small =>
        Log.line("deduce: no experiment that it knows would narrow this on so small a budget")
    }
  })
}

// The detective is given the user's budget, so that can't carry a hint of the hidden settings.
claim before investigate(budget) {
  not investigate called and any cli.read<Options>(_, _, _, _, _) returned options {
    options.command is :probe(asked) and asked.budget == budget
  }
}

// Of all the options, the commands that read a trace are given only the volume's size, and
// `suggest` its own budget.
claim before explain(volume) {
  any cli.read<Options>(_, _, _, _, _) returned options {
    options.command is :explain and options.volume == volume
  }
}

claim before suggest(volume, budget) {
  any cli.read<Options>(_, _, _, _, _) returned options {
    options.command is :suggest(asked) and asked.budget == budget and options.volume == volume
  }
}

claim never uses Volume except [probe, repeat]

fn main() -> u8 {
  options = cli.read<Options>("deduce") catch e { return cli.report(e) }
  hidden = options.hidden_layout()
  with Volume = FileSystem(hidden, options.volume) {
    match options.command {
      :probe(asked) => probe(asked.budget)
      :repeat(script) => repeat(script) catch Refusal(_) { return 1 }
      :unseal => unseal(hidden)
      :explain => return explain(options.volume)
      :suggest(asked) => return suggest(options.volume, asked.budget)
    }
  }

  0
}
