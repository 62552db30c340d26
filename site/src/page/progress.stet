// The most stars that have been earned on each night, which the browser keeps.
import storage
import ../play/nights
import ../play/scores { Score }

live saved = storage.slot("stars", List<Score>())

pub fn stars_on(night: Int) -> Int { scores.best_on(@saved.value, night) }

pub fn first_unfinished(from: nights.Number = 1) -> nights.Number {
  var night: Int = from
  while stars_on(night) > 0 { night += 1 }
  night
}

// This compares with the newest saved scores, since another tab may have just beaten them.
pub fn record(night: nights.Number, stars: Int) {
  @saved.change(it => scores.keep_best(edit it, night, stars))
}
