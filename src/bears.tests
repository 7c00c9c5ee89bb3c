const sow = Bear { is_female: true, born: 0, den: 0, fat: winter_burn }

expect name(0) == "Alder" and name(47) == "Yew" and name(48) == "Alder 2"

test "a meal adds fat, and a week without one burns it" {
  var bear = sow
  bear.live_a_week(30)
  expect bear.fat == 238
  bear.live_a_week(none)
  expect bear.fat == 226 and bear.is_hungry(0)
}

test "the same fat is plenty in spring, and too little in autumn" {
  thin = Bear { ..sow, fat: 100 }
  expect not thin.is_hungry(4) and thin.is_hungry(20)
  expect not sow.is_hungry(calendar.last_week)
}

test "a bear is lost to too little fat, or to too many raids" {
  expect Bear { ..sow, raids: 24 }.peril() is none
  expect Bear { ..sow, raids: 25 }.peril() == :shot
  expect Bear { ..sow, fat: winter_burn - 1 }.peril() == :starved
}

test "only a grown, well-fed female breeds" {
  expect sow.is_fit_to_breed(3) and not sow.is_fit_to_breed(2)
  expect not Bear { ..sow, is_female: false }.is_fit_to_breed(3)
  expect not Bear { ..sow, fat: 99 }.is_fit_to_breed(3)
}
