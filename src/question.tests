// The proofs about findings take it as given that the hidden setting predicts each answer. These
// tests check that, on the simulator's real traffic.
import ./calls { Volume }
import ./lab { Lab }
import ./layout { InlineLimit, Layout, block_sizes }
import ./setting { setting_of }
import ./simulator/file_system { FileSystem, Mebibytes }

fn check_predictions(hidden: Layout, volume: Mebibytes, questions: [Question]) {
  var lab = Lab(none)
  with Volume = FileSystem(hidden, volume) {
    for question in questions {
      seen = lab.run(question.experiment().calls()) else panic("there's no budget")
      expect seen.all(observation => observation.outcome.refusal is none)
      answer = question.answer(question.witnesses(seen))
      expect question.predict(setting_of(hidden, question.topic())) == answer
    }
  }
}

test "the block size predicts where a file's bytes jump" (layout: Layout) {
  for block_size in block_sizes {
    questions = block_sizes.map(distance => Question.block_reaches(distance))
    check_predictions(Layout { ..layout, block_size }, 1, questions)
  }
}

test "the inline limit predicts which files stay in their records" (
  layout: Layout,
  size: InlineLimit,
) {
  limit = layout.inline_limit
  check_predictions(layout, 1, [:fits_record(size), :fits_record(limit), :fits_record(limit + 1)])
}
