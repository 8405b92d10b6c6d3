import ./samples { cycle_of, go }

test "a pattern is an exact name, or ends in * and matches every name that begins with the rest" {
  given = parse("lamp*, horn", go)
  expect given.has(each("lamp", "lamp_red", "horn"))
  expect not given.has(each("lam", "Lamp", "red_lamp", "hor", "horn2", "go"))
}

test "spaces are dropped, the order is kept, and a pattern may be repeated" {
  expect "{parse(" red lamp *\t,horn,  horn ,bell", go)}" == "red lamp *, horn, horn, bell"
}

test "an empty pattern is refused, and so is a * before the end, or one that matches the start" {
  expect parse(each("", " ", "lamp,", ",lamp", "a, ,b"), go) fails Refusal.malformed(:empty)
  expect parse(each("*_lamp", "a, b*c", "lamp**"), go) fails Refusal.malformed(:inner_star)
  expect parse(each("go", "g*", "go*", "*", "lamp, go "), go) fails Refusal.matches_start(go)
  expect not parse("g, go_*, go on", go).has("go")
}

test "a stripped cycle is the one that a log without those signals has" {
  whole = cycle_of("0 horn on; 0 a on; 0 go on; ?; 1 lamp on; 2 go off; 2 lamp off; 3 go on")
  expect parse("lamp, horn", go).strip(whole)
    == cycle_of("#; 0 a on; 0 go on; ?; 2 go off; 3 go on")
  expect Ignored {}.strip(whole) == whole
}
