// The most stars that have been earned on each night, which the browser keeps.
import json { Json }
import storage
import ../play/nights

data Score { night: Int, stars: Int }
Score is Json

live saved = storage.slot("stars", List<Score>())

pub fn stars_on(night: Int) -> Int {
  @saved.value.first_where(score => score.night == night)?.stars else 0
}

pub fn first_unfinished(from: nights.Number = 1) -> nights.Number {
  var night: Int = from
  while stars_on(night) > 0 { night += 1 }
  night
}

pub fn record(night: nights.Number, stars: Int) {
  if stars <= stars_on(night) { return }
  @saved.change(it => {
    it.retain(score => score.night != night)
    it.push(Score { night, stars })
  })
}
