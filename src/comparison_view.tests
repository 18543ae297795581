import ./visits { Visit, cells, down, escape, screen_after }
import ./sample

test "the candidates' differences are side by side" {
  screen = screen_after("boatman\r")
  expect cells(screen, "Power") == ["Power", "Engine", "Engine", "Paddle or pole"]
  expect cells(screen, "Earns") == ["Earns", "Wages", "Fares", "Fares"]
}

test "marking two candidates compares just those, until the list changes" {
  keys = "boatman\r{down} {down} "
  screen = screen_after(keys)
  expect cells(screen, "Power") == ["Power", "Engine", "Paddle or pole"]
    and cells(screen, "Earns") == []
  expect screen_after("{keys} ").contains("How they differ")
  expect not screen_after("{keys}t{escape}").contains("●")
}

test "the marked ones have their own heading, and only the rows in which they differ" {
  var visit = Visit.in_region()
  screen = visit.press("fisher\r {down} ").text()
  expect screen.contains("How the marked ones differ")
  features = ["Task", "Where", "Needs", "Earns", "Trips", "Power"]
  expect features.filter(name => cells(screen, name) != []) == ["Where", "Trips"]
}

test "it says so if a lone candidate has no features" {
  var visit = Visit { ..Visit.in_region(), book: sample.load_with("features.csv", :only_rows("")) }
  (_, panel) = visit.press("porter\r").text().cut_text(" Features ")
  expect (try panel).contains("None are recorded.")
}

test "the columns follow the selection" {
  expect screen_after("fisher, porter\r").contains("(1 to 3 of 4)")
  screen = screen_after("fisher, porter\r{down}{down}{down}")
  expect screen.contains("(2 to 4 of 4)") and cells(screen, "Earns").last() == "Wages"
}

test "Tab scrolls features that don't fit, and then returns to the list" {
  var visit = Visit.new((80, 14))
  expect cells(visit.press("boatman\r").text(), "Power") == []
  expect cells(visit.press("\t{down.repeat(9)}").text(), "Power") != []
  expect ui.highlighted_text(visit.press("\t{down}")).contains("8352")
}

test "it says so if no feature tells the candidates apart" {
  expect screen_after("pilot\rt").contains("No recorded feature tells these apart.")
}
