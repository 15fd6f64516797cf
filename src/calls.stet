// The ordinary file calls that a sealed system answers.

// A call that's refused changes nothing.
pub table Refusal | message: Str {
  volume_full     | "the volume is full"
  file_too_large  | "the file would be too large"
}
