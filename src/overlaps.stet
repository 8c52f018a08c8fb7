// Closing a quiz shows its key, which may also answer another. This finds what its teacher should
// be warned of before they open or close one.
import server/backend { User }
import ./access
import ./content { Question, Stage, as_seen }
import ./expected
import ./state { State }

// Another quiz, and how many of this one's questions are in it too.
pub data Overlap { key quiz_id: Text, title: Text, class_name: Text, shared_count: Size }

export query of_quiz(user: User, db: State, quiz_id: Text) -> List<Overlap> {
  // Nobody is told anything about a quiz that they don't teach, not even by a count.
  claim if succeeds {
    expected.is_teacher_of(db, user.id, quiz_id)
      and every other in result { expected.is_teacher_of(db, user.id, other.quiz_id) }
  }

  // Its teacher is never refused, and is warned of just the right ones.
  claim succeeds
    == (db.quizzes.row(quiz_id) is some(saved) and access.teaches(db, user, saved.class_id))
  claim if succeeds { expected.are_overlaps(result, db, user.id, quiz_id) }

  quiz = access.taught_quiz(db, user, quiz_id)
  stage_at_stake: Stage = match quiz.stage {
    :draft => :closed
    :open => :open
    :closed => return []
  }

  var found = List<Overlap>()
  ids = access.taught_quiz_ids(db, user)
  for done, id in ids {
    invariant every overlap in found { expected.is_overlap(overlap, db, quiz) }
    invariant every other_id: Text {
      found.any(it => it.quiz_id == other_id)
        == (ids[..done].has(other_id)
          and other_id != quiz_id
          and expected.is_at_stake(db, quiz, other_id))
    }

    other = access.taught_quiz(db, user, id)
    if id == quiz_id or other.stage != stage_at_stake { continue }
    shared_count = count_shared(quiz.questions, other.questions)
    class_name = access.taught_class(db, user, other.class_id).name
    if shared_count > 0 {
      found.push(Overlap { quiz_id: id, title: other.title, class_name, shared_count })
    }
  }

  found
}

fn count_shared(asked: [Question], others: [Question]) -> Size {
  claim result == expected.shared_count(asked, others)

  mine = asked.map(fingerprint)
  known = Set.of(others.map(fingerprint))
  prove every question in asked {
    every other in others {
      (fingerprint(question) == fingerprint(other)) == expected.is_shared(question, other)
    }
  } by {
    same_fingerprints(question, other)
  }

  mine.count(it => known.has(it))
}

// Two questions are shared just if these are equal, so a Set can find them.
fn fingerprint(question: Question) -> (Text, List<Text>) {
  (as_seen(question.prompt), question.choices.map(choice => as_seen(choice.text)).sorted())
}

proof fn same_fingerprints(a: Question, b: Question) {
  claim (fingerprint(a) == fingerprint(b)) == expected.is_shared(a, b)

  spec mine = a.choices.map(choice => as_seen(choice.text))
  spec theirs = b.choices.map(choice => as_seen(choice.text))
  if is_permutation(mine, theirs) {
    permutation_sorted(mine.sorted(), theirs.sorted(), (x, y) => x < y)
  }
}
