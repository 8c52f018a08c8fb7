// A quiz is written as its points and its top score, and one whose top score is 0 doesn't count.
// `never_dropped` has the positions of those that are never dropped.
fn as_scores(quizzes: [(Int, Int)], never_dropped: [Int]) -> List<Score?> {
  List.filled_by(quizzes.size, i => {
    (points, out_of) = quizzes[i]
    if out_of > 0 {
      some(Score { points, out_of, is_never_dropped: never_dropped.has(i) })
    } else {
      none
    }
  })
}

fn dropped(quizzes: [(Int, Int)], drops: Drops, never_dropped: [Int] = []) -> List<Int> {
  is_dropped = choose_drops(as_scores(quizzes, never_dropped), drops)
  List.filled_by(quizzes.size, i => i).filter(i => is_dropped[i])
}

fn percent(quizzes: [(Int, Int)], drops: Drops, never_dropped: [Int] = []) -> Percent? {
  scores = as_scores(quizzes, never_dropped)
  add_up(scores, choose_drops(scores, drops)).percent
}

test "a mark has one decimal place, and halves are rounded away from zero" {
  expect percentage(3, 48) == 6.3 and percentage(-3, 48) == -6.3
  expect percentage(11, 45) == 24.4 and percentage(-8, 45) == -17.8
  expect percentage(1, 2000) == 0.1 and percentage(-1, 2000) == -0.1
  expect "{percentage(-1, 2001)}" == "0.0" and "{percentage(-6, 3)}" == "-200.0"
}

test "there's no mark if nothing counts" (drops: Drops) {
  expect percent([], drops) is none and percent([(0, 0), (0, 0)], drops) is none
}

test "the quiz that's dropped needn't have the lowest score or the lowest percentage" {
  anns = [(0, 3), (12, 12), (6, 30)]
  expect dropped(anns, 1) == [2] and percent(anns, 1) == 80.0
  expect dropped(anns, 3) == [0, 2] and percent(anns, 3) == 100.0
}

test "the best two quizzes to drop needn't include the best one" {
  quizzes = [(100, 100), (42, 91), (14, 55), (3, 38)]
  expect dropped(quizzes, 1) == [3] and dropped(quizzes, 2) == [1, 2]
}

test "a tie drops the older, and a difference that rounding hides isn't a tie" {
  expect dropped([(0, 0), (3, 3), (12, 12), (30, 30)], 2) == [1, 2]
  expect dropped([(5_001, 10_000), (5_000, 10_000)], 1) == [1]
}

test "beside a quiz that's never dropped, a drop that would lower the mark isn't taken" {
  anns = [(1, 6), (12, 12), (9, 30)]
  for drops in 1..=3 {
    expect dropped(anns, drops, never_dropped: [2]) == [0]
      and percent(anns, drops, never_dropped: [2]) == 50.0
  }

  expect dropped([(12, 12), (9, 30)], 1, never_dropped: [1]).is_empty()
}

test "a drop that leaves the mark as it was is taken" {
  expect dropped([(3, 6), (6, 12), (15, 30)], 3, never_dropped: [2]) == [0, 1]
}

test "a never dropped quiz that doesn't count isn't the one that a student keeps" {
  expect dropped([(1, 6), (12, 12), (0, 0)], 3, never_dropped: [2]) == [0]
}

// ## Against a plain model

// Every way to pick `count` of these, with those that pick older ones first.
fn picks(positions: [Int], count: Int) -> List<List<Int>> {
  if count == 0 { return [[]] }
  first = positions.first() else return []
  picks(positions[1..], count - 1).map(rest => [first] + rest) + picks(positions[1..], count)
}

fn dropped_by_trying_all(quizzes: [(Int, Int)], drops: Drops) -> List<Int> {
  counting = List.filled_by(quizzes.size, i => i).filter(i => quizzes[i].1 > 0)
  var best = List<Int>(), best_points = 0, best_top = 0
  for pick in picks(counting, min(drops, max(counting.size - 1, 0))) {
    kept = counting.filter(i => not pick.has(i)).map(i => quizzes[i])
    (points, top) = (kept.sum(it => it.0), kept.sum(it => it.1))
    if best_top == 0 or points * best_top > best_points * top {
      (best, best_points, best_top) = (pick, points, top)
    }
  }

  best
}

// These are small, so that ties are common.
type FewPoints = Int where -4 <= it <= 4
type SmallTop = Int where 0 <= it <= 4
type Quizzes = List<(FewPoints, SmallTop)> where it.size <= 8

test "the drops are those that trying every choice finds" (drawn: Quizzes, drops: Drops) {
  quizzes = drawn.map(((points, top)) => (Int(points), Int(top)))
  expect dropped(quizzes, drops) == dropped_by_trying_all(quizzes, drops)
}

test "for every four quizzes of up to 2 points, the drops are those that trying every choice finds" {
  kinds = [(0, 0), (-1, 1), (0, 1), (1, 1), (-2, 2), (0, 2), (1, 2), (2, 2)]
  for n in 0..8.pow(4) {
    quizzes = [1, 8, 64, 512].map(place => kinds[n / place % 8])
    for drops in 0..=3 {
      expect dropped(quizzes, drops) == dropped_by_trying_all(quizzes, drops)
    }
  }
}

// This tries the most drops first, and takes fewer only if they leave a higher mark.
fn dropped_by_trying_every_count(
  quizzes: [(Int, Int)],
  drops: Drops,
  never_dropped: [Int],
) -> List<Int> {
  counting = List.filled_by(quizzes.size, i => i).filter(i => quizzes[i].1 > 0)
  others = counting.filter(i => not never_dropped.has(i))
  var best = List<Int>(), best_points = 0, best_top = 0
  for count in reverse 0..=min(min(drops, others.size), counting.size - 1) {
    for pick in picks(others, count) {
      kept = counting.filter(i => not pick.has(i)).map(i => quizzes[i])
      (points, top) = (kept.sum(it => it.0), kept.sum(it => it.1))
      if best_top == 0 or points * best_top > best_points * top {
        (best, best_points, best_top) = (pick, points, top)
      }
    }
  }

  best
}

test "when some quizzes are never dropped, the drops are those that trying every choice finds" (
  drawn: Quizzes,
  drops: Drops,
  is_never_dropped: [Bool; 8],
) {
  quizzes = drawn.map(((points, top)) => (Int(points), Int(top)))
  never_dropped = List.filled_by(8, i => i).filter(i => is_never_dropped[i])
  expect dropped(quizzes, drops, never_dropped: never_dropped)
    == dropped_by_trying_every_count(quizzes, drops, never_dropped)
}

test "for every four quizzes with one never dropped, the drops are those that trying all finds" {
  at = each(0..4)
  kinds = [(0, 0), (-1, 1), (0, 1), (1, 1), (-2, 2), (0, 2), (1, 2), (2, 2)]
  for n in 0..8.pow(4) {
    quizzes = [1, 8, 64, 512].map(place => kinds[n / place % 8])
    for drops in 0..=3 {
      expect dropped(quizzes, drops, never_dropped: [at])
        == dropped_by_trying_every_count(quizzes, drops, [at])
    }
  }
}
