// The most stars that have been earned on each night, which the browser keeps.
import storage
import ../play/nights
import ../play/scores { Score }

live saved = storage.slot("stars", List<Score>())

pub fn stars_on(night: Int) -> Int { scores.best_on(@saved.value, night) }

pub fn open_nights() -> List<nights.Number> { scores.open_nights(@saved.value) }

pub fn first_unfinished() -> nights.Number {
  var night = 1
  while stars_on(night) > 0 { night += 1 }
  night
}

// This compares with the newest saved scores, since another tab may have just beaten them.
pub fn record(night: nights.Number, stars: Int) {
  @saved.change(it => scores.keep_best(edit it, night, stars))
}
