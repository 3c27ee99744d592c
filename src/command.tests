test "a slide can be spelled out or cut short" {
  line = each("b left 2", "  B  LEFT  2 ", "b l 2", "bl2", "b\tleft2")
  expect parse(line) == :slide(Slide { piece: 1, direction: :left, distance: 2 })
}

test "a slide with no distance goes one square" {
  expect parse("dd") == :slide(Slide { piece: 3, direction: :down, distance: 1 })
}

test "a slide that's spelled out reads back the same" (distance: Distance) {
  slide = Slide { piece: each(0..26), direction: each(Direction.all), distance }
  expect parse(spell(slide)) == :slide(slide)
}

test parse {
  "look"    => :look
  ""        => :look
  " \t"     => :look
  "hint"    => :hint
  "h"       => :hint
  "undo"    => :undo
  "U"       => :undo
  "Slides"  => :slides
  "restart" => :restart
  "help"    => :help
  "?"       => :help
  "Quit"    => :quit
  "q"       => :quit
}

test "a distance is a whole number from 1 up" {
  distance = each("0", "-1", "1.5", "two", "1 2", "99999999999999999999")
  expect parse("a up {distance}") fails :bad_distance
}

test "anything else is refused" {
  expect parse(
    each("a", "a 2", "a north", "left", "é up", "1 up", "quit now")
  ) fails :unknown_command
}

test "no line makes it panic" (line: Text) {
  _ = parse(line) catch _ { return }
}

test "new takes a level, a number, both or neither" {
  expect parse("new") == :new(none, none)
  expect parse("new Hard") == :new(:hard, none)
  expect parse("new 12") == :new(none, 12)
  expect parse("new medium 12") == :new(:medium, 12)
  expect parse(each("new tricky", "new 0", "new hard -1", "new 12 hard")) fails :bad_site
}

test "a save's name is 1 to 20 letters, digits or hyphens, in lower case" {
  expect parse(" SAVE  My-2nd ") == :save("my-2nd", false)
  name = each("-", "0", "z".repeat(20))
  expect parse("save {name}") == :save(name, false) and parse("load {name}") == :load(name)
}

test "load keeps the name as it was typed" { expect parse(" LOAD \t My-2nd ") == :load("My-2nd") }

test "anyway may follow a save's name, and is a name itself" {
  expect parse("Save A  ANYWAY ") == :save("a", true)
  expect parse("save anyway") == :save("anyway", false)
  expect parse("save anyway anyway") == :save("anyway", true)
  expect parse(
    each("save a_b anyway", "save anyway a", "save a anyway anyway", "load a anyway")
  ) fails :bad_name
}

test "any other name is refused" {
  name = each("", "z".repeat(21), "two words", "a_b", "a.b", "..", "a/b", "é", "a\0")
  verb = each("save", "load")
  expect parse("{verb} {name}") fails :bad_name
}
