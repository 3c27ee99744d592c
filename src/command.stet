// Reads what the player types.
import ./deal { Level, SiteNumber }
import ./drawing { piece_letter }
import ./lot { Direction }
import ./site { Distance, Slide }

const name_bytes = ascii_set_where(byte => byte is 'a'..='z' | 'A'..='Z' | '0'..='9' | '-')

// A save's name as the player typed it, which may have capitals.
pub type TypedName = Text where 1 <= it.size <= 20 and it.bytes.all(byte => name_bytes.has(byte))

pub type SaveName = TypedName where it == it.lower_ascii()

pub type Command =
  | slide(part: Slide)
  | hint
  | undo
  | slides
  | restart
  | restart_keeping(kept: Int?)  // This is "restart N", with none if N isn't a whole number.
  | new(level: Level?, number: SiteNumber?)
  | save(name: SaveName, anyway: Bool)
  | load(TypedName)
  | look
  | help
  | quit

pub table Mistake | message: Str {
  unknown_command | "I don't know that command. Try \"a left 2\", or \"help\"."
  bad_distance    | "Say how many squares to slide, from 1 up, as in \"a left 2\"."
  bad_site        | "Choose easy, medium or hard, and a number from 1 up, as in \"new hard 12\"."
  bad_name        | "Give a name of up to 20 letters, digits or hyphens, as in \"save mine\"."
}

pub fn parse(line: Str) -> Command {
  text = line.lower_ascii()
  match text.words().list() {
    [] | ["look"] => :look
    ["hint"] | ["h"] => :hint
    ["undo"] | ["u"] => :undo
    ["slides"] => :slides
    ["restart"] => :restart
    ["restart", kept] => :restart_keeping(kept.parse_digits(10))
    ["restart", ..] => :restart_keeping(none)
    ["new"] => :new(none, none)
    ["new", word] if word.bytes[0].is_digit() => :new(none, parse_number(word))
    ["new", level] => :new(parse_level(level), none)
    ["new", level, number] => :new(parse_level(level), parse_number(number))
    ["save", name] => :save(parse_name(name), false)
    ["save", name, "anyway"] => :save(parse_name(name), true)
    // `text` has lost the name's capitals, which load may need, so this splits `line` too.
    ["load", _] => :load(parse_name(line.words().list()[1]))
    ["save", ..] | ["load", ..] => fail Mistake.bad_name
    ["help"] | ["?"] => :help
    ["quit"] | ["q"] => :quit
    else => :slide(parse_slide(text.trim()))
  }
}

// Writes a slide out in full, as the player would type it.
pub fn spell(slide: Slide) -> Text {
  "{piece_letter(slide.piece).lower_ascii()} {slide.direction.name} {slide.distance}"
}

pub fn parse_level(word: Str) -> Level { Level.from_name(word) else fail Mistake.bad_site }

pub fn parse_number(word: Str) -> SiteNumber {
  number = word.parse_digits(10) else fail Mistake.bad_site
  SiteNumber.of(number) else fail Mistake.bad_site
}

fn parse_name(word: Str) -> TypedName { TypedName.of(word) else fail Mistake.bad_name }

// Reads "a left 2". The direction may be cut to its first letter, and spaces are optional.
fn parse_slide(text: Str) -> Slide {
  letter = text.get(0) else fail Mistake.unknown_command
  if letter is not 'a'..='z' { fail Mistake.unknown_command }

  rest = text.bytes[1..].trim()
  word_end = rest.find_where(byte => not byte.is_letter()) else rest.size
  direction = parse_direction(rest[..word_end]) else fail Mistake.unknown_command
  distance = parse_distance(rest[word_end..].trim()) else fail Mistake.bad_distance
  Slide { piece: letter - 'a', direction, distance }
}

fn parse_direction(word: [u8]) -> Direction? {
  Direction.all.first_where(each => word == each.name.bytes or word == each.name.bytes[..1])
}

fn parse_distance(digits: [u8]) -> Distance? {
  if digits.is_empty() { 1 } else { Distance.of(try digits.parse_digits(10)) }
}
