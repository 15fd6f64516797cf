// The ordinary file calls that a sealed system answers, and all that can be seen of its answers.
import ./traffic { Traffic }

pub type FileName = Char where it is 'a'..='z'

pub type Call =
  | format                                           // Swaps in a blank volume.
  | append(file: FileName, bytes: Size)              // Creates the file if it's missing.
  | read(file: FileName, offset: Size, bytes: Size)  // Stops at the end of the file.
  | remove(file: FileName)

// A call that's refused changes nothing.
pub table Refusal | message: Str {
  volume_full     | "the volume is full"
  file_too_large  | "the file would be too large"
  no_such_file    | "there's no such file"
}

pub data Outcome { traffic: Traffic, refusal: Refusal? = none }

// The only way to reach the sealed system.
pub port Volume {
  perform(call: Call) -> Outcome
}

pub Call is Shown {
  fn text(self) -> Text {
    match self {
      :format => "format"
      :append(file, bytes) => "append {file} {bytes}"
      :read(file, offset, bytes) => "read {file} {offset} {bytes}"
      :remove(file) => "remove {file}"
    }
  }
}

pub fn Call.parse(words: [Str]) -> Call? {
  match words {
    ["format"] => :format
    ["append", file, bytes] => :append(try parse_name(file), try parse_size(bytes))
    ["read", file, offset, bytes] =>
      :read(try parse_name(file), try parse_size(offset), try parse_size(bytes))
    ["remove", file] => :remove(try parse_name(file))
    else => none
  }
}

fn parse_name(word: Str) -> FileName? {
  [letter] = word.char_list() else return none
  FileName.of(letter)
}

pub fn parse_size(word: Str) -> Size? { Size.of(try word.parse_digits(10)) }

// A call that was made, and what came of it.
pub data Observation { call: Call, outcome: Outcome }

pub Observation is Shown {
  fn text(self) -> Text {
    ending = if @outcome.refusal is some(refusal) { ", refused: {refusal.message}" } else { "" }
    "{@call} -> {@outcome.traffic}{ending}"
  }
}

// Reads a line that `deduce repeat` prints.
pub fn Observation.parse(line: Str) -> Observation? {
  (call_text, some(outcome_text)) = line.cut_text(" -> ") else return none
  call = try Call.parse(call_text.words().list())
  if call_text != "{call}" { return none }

  (traffic_text, reason) = outcome_text.cut_text(", refused: ")
  var outcome = Outcome { traffic: try Traffic.parse(traffic_text) }
  if reason is some(message) {
    outcome.refusal = try Refusal.all.first_where(refusal => refusal.message == message)
  }

  Observation { call, outcome }
}
