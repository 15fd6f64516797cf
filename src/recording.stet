// A trace that was recorded elsewhere: a call and its traffic on each line, as `deduce repeat`
// prints them. Each `format` begins an experiment.
import ./calls { Observation }

// Lines are numbered from 1, including those that are skipped.
pub data Line { number: Int, seen: Observation }

pub type Recording { pub readonly lines: List<Line> }
  claim every at in 0..@lines.size { may_follow(@lines[..at], @lines[at]) }

// The first call is `format`, and so is any that follows a refused one.
spec fn may_follow(earlier: [Line], line: Line) -> Bool {
  line.seen.call is :format
    or (earlier.size > 0 and earlier[earlier.size - 1].seen.outcome.refusal is none)
}

pub table Flaw | message: LogLine {
  unfinished   | "it has no newline, so it may have been cut short"
  unreadable   | "expected a call and its traffic, as `deduce repeat` prints them"
  not_first    | "the first call must be format"
  past_refusal | "a call that follows a refused one must be format"
}

pub data BadLine { number: Int, flaw: Flaw }

pub fn Recording.parse(text: Str) -> Recording {
  var lines = List<Line>()
  text_lines = text.lines()
  for at, line in text_lines {
    if line.is_blank() or line.starts_with("#") { continue }
    number = at + 1

    // What's left of a line that was cut can read as a whole one, with other traffic.
    if number == text_lines.size and not text.ends_with("\n") {
      fail BadLine { number, flaw: :unfinished }
    }

    seen = Observation.parse(line) else fail BadLine { number, flaw: :unreadable }
    if seen.call is not :format {
      previous = lines.last() else fail BadLine { number, flaw: :not_first }
      if previous.seen.outcome.refusal is not none { fail BadLine { number, flaw: :past_refusal } }
    }

    lines.push(Line { number, seen })
  }

  Recording { lines }
}
