import ./rights { Sample, spelled_out }
import ./wording

fn terms_of(text: Str) -> Terms { wording.parse("{text}, from 2027 for five years", none) }

test "the answer agrees with looking at each right in turn" (
  asked: (Bool, Sample),
  granted: List<(Bool, Sample)>,
) {
  question = Terms { is_exclusive: asked.0, rights: asked.1.rights() }
  grants = granted.map(((is_exclusive, sample)) => Terms { is_exclusive, rights: sample.rights() })
  expected = spelled_out(question.rights).map(right => {
    holder = grants.find_where(
      grant => (grant.is_exclusive or asked.0) and spelled_out(grant.rights).has(right)
    )
    (right, holder else -1)
  })

  // The small world has 32 rights, so this limit is only met if some piece is empty.
  answer = split(question, grants, 32) else panic("too many pieces")
  free = answer.free.map(piece => spelled_out(piece).map(right => (right, -1)))
  taken =
    answer.taken.map(piece => spelled_out(piece.rights).map(right => (right, Int(piece.grant))))
  expect (free + taken).flat_map(piece => piece).sorted() == expected
  expect (free + taken).all(piece => not piece.is_empty())

  // It's only refused if it has more pieces than the limit.
  size = free.size + taken.size
  expect split(question, grants, size) == answer
  if not grants.is_empty() { expect split(question, grants, size - 1) is none }
}

test "an answer is given whole or not at all" {
  question = terms_of("French all formats, worldwide")
  grants = [terms_of("French audio, Canada"), terms_of("German audio, Canada")]
  expect split(question, grants, 3) is some(answer) and answer.free.size == 2
  expect split(question, grants, 2) is none
}
