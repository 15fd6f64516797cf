import random
import ./calls { Call, Outcome, Refusal }
import ./explanation { Explanation }
import ./layout { Layout }
import ./samples { FewCalls, expect_kept, random_trace }
import ./traffic { Direction, Traffic }

type Sector = Int where 0 <= it <= 40
type Count = Int where 1 <= it <= 5

test "a line reads back from its text" (
  call: Call,
  transfers: List<(Direction, Sector, Count)>,
  refusal: Refusal?,
) {
  var traffic = Traffic()
  for (direction, first, count) in transfers { traffic.add(direction, first, count) }
  seen = Observation { call, outcome: Outcome { traffic, refusal } }
  expect Observation.parse("{seen}") == seen
}

fn reprinted(traffic: Str) -> Text? {
  Observation.parse("remove a -> {traffic}").map(seen => "{seen.outcome.traffic}")
}

test reprinted {
  "wrote 32, 33"              => "wrote 32-33"
  "read 1, 2-4, 5, 7"         => "read 1-5, 7"
  "read 1, wrote 2, 3-4, 1"   => "read 1, wrote 2-4, 1"
  "read 33, 32, 32, wrote 33" => "read 33, 32, 32, wrote 33"
}

test "blank lines and comments are skipped, but numbered" {
  text = "# a comment\n\nformat -> no traffic\r\n \t\n#\nremove a -> read 1\n"
  expect Recording.parse(text).lines.map(line => (line.number, "{line.seen}"))
    == [(3, "format -> no traffic"), (6, "remove a -> read 1")]

  expect Recording.parse("").lines.is_empty()
}

test "a line that repeat couldn't have printed is bad" {
  line = each(
    "format",
    "format ->",
    "format -> ",
    " # indented",
    " remove a -> read 1",
    "remove  a -> read 1",
    "remove a -> read 1 ",
    "remove A -> read 1",
    "append a 01 -> read 1",
    "2 times remove a -> read 1",
    "remove a -> read 1 -> read 1",
    "remove a -> 1",
    "remove a -> read",
    "remove a -> took 1",
    "remove a -> read 1,",
    "remove a -> read 1,2",
    "remove a -> read 1, read 2",
    "remove a -> read 01",
    "remove a -> read -1",
    "remove a -> read 1-",
    "remove a -> read 2-1",
    "remove a -> read 1-1",
    "remove a -> read 1-2-3",
    "remove a -> read 0-9223372036854775807",
    "remove a -> no traffic, read 1",
    "remove a -> refused: there's no such file",
    "remove a -> read 1, refused: no",
    "remove a -> read 1, refused: there's no such file, wrote 1",
  )

  expect Recording.parse("format -> no traffic\n\n{line}\nbad too") fails BadLine {
    number: 3,
    flaw: :unreadable,
  }
}

test "a trace begins with format, and has another after a refused call" {
  expect Recording.parse("#\nremove a -> read 1\n") fails BadLine { number: 2, flaw: :not_first }

  refused = "format -> no traffic\nremove a -> read 1, refused: there's no such file\n"
  expect Recording.parse(refused).lines.size == 2
  expect Recording.parse("{refused}format -> no traffic\nremove a -> read 1\n").lines.size == 4
  expect Recording.parse("{refused}\nremove a -> read 1\n") fails BadLine {
    number: 4,
    flaw: :past_refusal,
  }
}

// The first lines of a true trace are a true trace, so they keep the real setting.
test "a true trace that's cut at any byte is refused, or reads as its first lines" (
  seed: Int,
  calls: FewCalls,
  is_crlf: Bool,
) {
  var rng = random.new(seed)
  hidden = Layout.from_seed(seed)
  trace = random_trace(edit rng, hidden, 1, calls)
  ending = if is_crlf { "\r\n" } else { "\n" }
  text = trace.map(seen => "{seen}{ending}# a comment{ending}").join("")
  for size in 0..=text.size {
    kept = text[..size]
    recording = Recording.parse(kept) catch BadLine(bad) {
      expect not kept.ends_with("\n") and bad.number == kept.count("\n") + 1
      continue
    }

    expect recording.lines.map(line => line.seen) == trace[..recording.lines.size]
  }

  expect_kept(Explanation(Recording.parse(text), 1).candidates, hidden)
}
