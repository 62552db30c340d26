// The most stars that have been earned on each night, which the browser keeps.
import json { Json }
import storage
import ../play/nights

data Score { night: Int, stars: Int }
Score is Json

live saved = storage.slot("stars", List<Score>())

pub fn stars_on(night: Int) -> Int {
  @saved.value.first_where(score => score.night == night)?.stars else 0
}

pub fn first_unfinished() -> nights.Number {
  var night = 1
  while stars_on(night) > 0 { night += 1 }
  night
}

pub fn last_finished() -> Int { @saved.value.map(score => score.night).max() else 0 }

pub fn record(night: nights.Number, stars: Int) {
  if stars <= stars_on(night) { return }
  @saved.change(it => {
    it.retain(score => score.night != night)
    it.push(Score { night, stars })
  })
}
