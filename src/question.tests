// The proofs about findings take it as given that the hidden setting predicts each answer. These
// tests check that, on the simulator's real traffic.
import ./calls { Volume }
import ./lab { Lab }
import ./layout { InlineLimit, Layout, Mebibytes, all_mappings, block_sizes }
import ./setting { setting_of }
import ./simulator/file_system { FileSystem }

fn check_predictions(hidden: Layout, volume: Mebibytes, questions: [Question]) {
  var lab = Lab(none)
  with Volume = FileSystem(hidden, volume) {
    for question in questions {
      seen = lab.run(question.experiment().calls()) else panic("there's no budget")
      expect seen.all(observation => observation.outcome.refusal is none)
      answer = question.answer(question.witnesses(seen))
      expect question.predict(setting_of(hidden, question.topic())) == answer
    }
  }
}

test "the block size predicts where a file's bytes jump" (layout: Layout) {
  for block_size in block_sizes {
    questions = block_sizes.map(distance => Question.block_reaches(distance))
    check_predictions(Layout { ..layout, block_size }, 1, questions)
  }
}

test "the inline limit predicts which files stay in their records" (
  layout: Layout,
  size: InlineLimit,
) {
  limit = layout.inline_limit
  check_predictions(layout, 1, [:fits_record(size), :fits_record(limit), :fits_record(limit + 1)])
}

test "the mapping predicts the cost of each of a file's first blocks" (
  layout: Layout,
  is_scattered: Bool,
) {
  file = Sample { block_size: layout.block_size, blocks: 33, is_scattered }
  check_predictions(layout, 16, List.filled_by(33, index => Question.map_cost(file, index)))
}

test "the mapping predicts the cost on both sides of each change of level" {
  mapping: Mapping = each(:pointers(0, 8), :pointers(1, 4), :extents(1), :chain(4), :chain(8))
  hidden = Layout { block_size: 512, inline_limit: 0, mapping, placement: :first_fit }
  file = Sample { block_size: 512, blocks: 4200, is_scattered: false }
  indexes = [0, 1, 63, 64, 65, 128, 129, 256, 257, 4159, 4160]
  check_predictions(hidden, 16, indexes.map(index => Question.map_cost(file, index)))
}

test "the policy predicts where a file lands, even on the smallest volume" {
  for mapping in all_mappings() {
    for placement in Placement.all {
      for block_size in [512, 65_536] {
        hidden = Layout { block_size, inline_limit: 496, mapping, placement }
        check_predictions(hidden, 1, [:lands(block_size)])
      }
    }
  }
}

// A budget or a small volume can send the detective to any of these blocks, so this doesn't follow
// its choices. It looks at a file's first 33 blocks, and at 64 to 8192 blocks past one of 34.
test "every mapping predicts the cost of every block that the detective can ask about" {
  set_time_limit(120s)
  block_size = each(block_sizes)
  in_one_piece = Sample { block_size, blocks: 34 + 8192, is_scattered: false }
  scattered = Sample { block_size, blocks: 33, is_scattered: true }
  var questions = List.filled_by(33, index => Question.map_cost(scattered, index))
  for reach in [0, 64, 128, 256, 512, 1024, 2048, 4096, 8192] {
    questions += List.filled_by(34, index => Question.map_cost(in_one_piece, index + reach))
  }

  for at, mapping in all_mappings() {
    hidden = Layout { block_size, inline_limit: 496, mapping, placement: Placement.all[at % 4] }
    check_predictions(hidden, 1024, questions)
  }
}

test "every inline limit predicts every size of file" {
  set_time_limit(120s)
  questions = List.filled_by(497, size => Question.fits_record(size))
  for inline_limit in 0..=496 {
    check_predictions(Layout { ..Layout.from_seed(inline_limit), inline_limit }, 1, questions)
  }
}
