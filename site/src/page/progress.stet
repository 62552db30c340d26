// The most stars that have been earned on each night, which the browser keeps.
import storage
import ../play/nights

// Each pair is a night's number and its stars.
live saved = storage.slot("stars", List<(Int, Int)>())

pub fn stars_on(number: Int) -> Int {
  @saved.value.first_where(((night, _)) => night == number)?.1 else 0
}

pub fn first_unfinished() -> nights.Number {
  var number = 1
  while stars_on(number) > 0 { number += 1 }
  number
}

pub fn record(number: nights.Number, stars: Int) {
  if stars <= stars_on(number) { return }
  @saved.change(it => {
    it.retain(((night, _)) => night != number)
    it.push((number, stars))
  })
}
