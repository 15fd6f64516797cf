fn answered(question: Question, answer: Answer?) -> Experiment {
  Experiment { number: 1, question, witnesses: [], answer, seen: proof_only([]) }
}

test "a finding narrows to what every answer allows" {
  var finding = Finding(:inline_limit)
  finding.add(answered(:fits_record(59), :in_record(true)))
  finding.add(answered(:fits_record(61), :in_record(false)))
  expect finding.open == [:inline_limit(59), :inline_limit(60)]
  expect finding.exact() is none
  expect finding.foregone_answer(:fits_record(70)) == :in_record(false)
  expect finding.foregone_answer(:fits_record(60)) is none

  finding.add(answered(:fits_record(60), :in_record(true)))
  expect finding.exact() == :inline_limit(60)
}

test "a refused experiment rules nothing out, and nor does one on another topic" {
  var finding = Finding(:block_size)
  finding.add(answered(:block_reaches(4096), none))
  finding.add(answered(:fits_record(60), :in_record(true)))
  expect finding.open == Topic.block_size.settings()
}

test "answers that contradict each other leave nothing open, and nothing exact" {
  var finding = Finding(:inline_limit)
  finding.add(answered(:fits_record(60), :in_record(true)))
  finding.add(answered(:fits_record(50), :in_record(false)))
  expect finding.open.is_empty() and finding.exact() is none
}
