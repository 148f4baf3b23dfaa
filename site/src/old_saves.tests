// What older versions of the page saved under "progress". It's written out by hand, so that it
// can't follow a change to the types.

// The first version had no `has_fresh_hint`, and no date in its bookmark. This is its save of one
// shelf, which is the one that `route` starts at.
pub fn old_save(route: Str, stars: Int, is_helped: Bool = false, bookmark: Str? = none) -> Text {
  (name, _) = route.cut(',')
  record = "\{\"stars\":{stars},\"route\":\"{route}\",\"is_helped\":{is_helped}\}"
  records = "\"records\":\{\"{name}\":{record}\}"
  if bookmark is some(place) { "\{\"bookmark\":\"{place}\",{records}\}" } else { "\{{records}\}" }
}

// Wins on February 27 and 28, from the last version that had no calendar, and so no marks.
pub const two_wins_before_the_calendar = `{"bookmark":"daily 2027-02-28","records":{`
  + `"SAG TAMES":{"stars":2,"route":"SAG TAMES","is_helped":false,"has_fresh_hint":false},`
  + `"FADES ARM":{"stars":3,"route":"FADES ARM, FADES FRY, FADE AWRY, FADE ALLY",`
  + `"is_helped":false,"has_fresh_hint":false}}}`

expect old_save("TEA POT, TIP POT", stars: 2, is_helped: true)
  == `{"records":{"TEA POT":{"stars":2,"route":"TEA POT, TIP POT","is_helped":true}}}`
