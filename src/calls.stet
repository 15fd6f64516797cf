// The ordinary file calls that a sealed system answers, and all that can be seen of its answers.
import ./traffic { Traffic }

pub type FileName = Char where it is 'a'..='z'

pub type Call =
  | format                                           // Swaps in a blank volume.
  | append(file: FileName, bytes: Size)              // Creates the file if it's missing.
  | read(file: FileName, offset: Size, bytes: Size)  // Stops at the end of the file.
  | remove(file: FileName)

// A call that's refused changes nothing.
pub table Refusal | message: Str {
  volume_full     | "the volume is full"
  file_too_large  | "the file would be too large"
  no_such_file    | "there's no such file"
}

pub data Outcome { traffic: Traffic, refusal: Refusal? = none }

// The only way to reach the sealed system.
pub port Volume {
  perform(call: Call) -> Outcome
}
