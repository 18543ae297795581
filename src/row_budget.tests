import extra/term_ui as ui
import ./visits { Visit, cells, down, home, left, screen_after }

const sentence = "Fishing mainly to feed the household is subsistence work. "

fn rows_listed(screen: Str) -> Int {
  screen.lines().count(line => line.strip_prefix("│  ")?.get(0) is some('0'..='9'))
}

test "long notes don't push the features off the screen" {
  long = sentence.repeat(7)
  var visit = Visit.with_notes("622,family,6340,{long}\n6340,sells,6222,{long}\n")
  expect cells(visit.press("fisher, family, sells\r").text(), "Task") != []
}

test "with notes of any length, she sees the candidates, the features and how each note begins" {
  (first, second) = (sentence.repeat(each(1, 3, 40)), sentence.repeat(each(1, 3, 40)))
  var visit = Visit.with_notes("622,family,6340,{first}\n6340,sells,6222,{second}\n")
  visit.session = ui.Session.new((each(80, 200), each(24, 30, 60)))
  visit.state.region = "Upper River"
  screen = visit.press("mariscador, family, sells\r").text()
  expect screen.contains("excluded: see 6340") and screen.contains("excluded: see 6222")
  expect screen.contains("622 → 6340: Fishing") and screen.contains("6340 → 6222: Fishing")
  expect screen.contains("The notes disagree") and cells(screen, "Task") != []
}

test "on 80 by 24, three candidates and a feature show, whatever else does" {
  note = sentence.repeat(each(1, 2, 40))
  var visit = Visit.with_notes("622,family,6340,{note}\n6340,sells,6222,{note}\n")
  visit.state.region = "Upper River"
  unused = each("", "zebra", "portr", List.filled_by(30, at => "portr{at}").join(" ") + " portr")
  _ = visit.press("mariscador {each("", "family", "family sells")} {unused}\r")
  for key in ["", down, down, "{home}{left}{left}", "t"] {
    screen = visit.press(key).text()
    expect rows_listed(screen) >= min(3, visit.browser().inquiry.candidates.size)
    expect cells(screen, "Task") != [] or visit.browser().inquiry.group is not none
    expect screen.contains("s suggests: portr → porter") == unused.contains("portr")
  }
}

test "on 80 by 24, three candidates show with the added one, whatever else does" {
  note = sentence.repeat(each(1, 40))
  var visit = Visit.with_notes("622,family,6340,{note}\n6340,sells,6222,{note}\n")
  visit.state.region = "Upper River"
  unused = each("", List.filled_by(30, at => "portr{at}").join(" ") + " portr")
  _ = visit.press("mariscador {each("", "family", "family sells")} {unused}\r")
  for code in ["6340", "9216", "5111", "933", "3152", "7115", "8351", "6221", "6222"] {
    for keys in ["c{code}\r", left] {
      frame = visit.press(keys)
      expect rows_listed(frame.text()) >= min(3, visit.browser().inquiry.candidates.size)
      expect ui.highlighted_text(frame).contains("{code} ")
    }
  }
}

test "c shows with the other keys, which still fit on two rows of 80" {
  help = screen_after(each("boatman\r", "boatman\rt", "astronaut\r")).lines()[22..].join(" ")
  expect help.starts_with("enter choose") and help.contains("c add code") and help.ends_with("quit")
}
