// The stars that a night earns, and the most that each has earned so far.
import json { Json }
import ./nights

pub const most_stars = 3

// Getting home earns a star, and so does each fifth of the breath that's spared.
pub fn stars_for(spared: Size, full_breath: Size) -> Int {
  require full_breath > 0
  claim result
    == if spared * 5 >= full_breath * 2 { 3 } else if spared * 5 >= full_breath { 2 } else { 1 }

  min(1 + spared * 5 / full_breath, most_stars)
}

pub data Score { night: Int, stars: Int }
Score is Json

pub fn best_on(scores: [Score], night: Int) -> Int {
  // Whatever was saved, no night has fewer than no stars, or more than all of them.
  claim 0 <= result <= 3
  claim if any score in scores { score.night == night } {
    any score in scores {
      score.night == night and result == min(max(score.stars, 0), 3)
    }
  } else {
    result == 0
  }

  saved = scores.first_where(score => score.night == night)?.stars else 0
  saved.clamp(0, most_stars)
}

pub fn keep_best(edit scores: List<Score>, night: Int, stars: Int) {
  claim best_on(scores, night) == max(best_on(old scores, night), min(stars, 3))
  claim every other: Int {
    other == night or best_on(scores, other) == best_on(old scores, other)
  }

  if stars <= best_on(scores, night) { return }
  if scores.find_where(score => score.night == night) is some(index) {
    scores[index].stars = stars
  } else {
    scores.push(Score { night, stars })
  }
}

// The nights that can be chosen, in order.
pub fn open_nights(scores: [Score]) -> List<nights.Number> {
  // Those are the first eleven, any that have been won, and the night after each of those.
  claim every night: nights.Number {
    is_earned = best_on(scores, night) > 0 or best_on(scores, night - 1) > 0
    result.has(night) == (night <= 11 or is_earned)
  }

  var open = Set<nights.Number>()
  for night in 1..=nights.handmade.size + 1 {
    invariant every other: nights.Number { open.has(other) == (1 <= other < night) }

    _ = open.add(night)
  }

  for done, score in scores {
    invariant every night: nights.Number {
      is_earned = any won in scores[..done] {
        best_on(scores, won.night) > 0 and won.night <= night <= won.night + 1
      }

      open.has(night) == (night <= nights.handmade.size + 1 or is_earned)
    }

    night = nights.Number.of(score.night) else continue
    if best_on(scores, night) <= 0 { continue }
    _ = open.add(night)
    if nights.Number.of(night + 1) is some(next) { _ = open.add(next) }
  }

  open.keys().sorted()
}
