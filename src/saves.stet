// Keeps an attempt in a plain text file, which players may edit and swap.
import file_details
import io
import system { FileKind }
import ./command { SaveName, TypedName }
import ./deal { Deal }
import ./game { Game }
import ./site { Refusal, Site, Slide }

pub type CannotLoad =
  | unreadable
  | not_a_save
  | not_a_slide(line_number: Int)
  | refused(line_number: Int, site: Site, part: Slide, refusal: Refusal)

// The older file holds something that this attempt doesn't.
pub data WouldLoseWork {}

// If this fails, any older save stays whole.
pub fn save(game: Game, name: SaveName, anyway: Bool) {
  // Unless it's told to, it only writes where there's no file, or one that this attempt carries on.
  claim before io.save(path, _) {
    path == path_of(name)
      and (anyway
        or (any file_details.metadata(at, follow) returned none { at == path and not follow })
        or any read_game(from) returned older { from == name and begins_with(game, older) })
  }

  claim never uses files except [files.read, io.save]

  if not anyway { check_nothing_is_lost(game, name) }

  text = encode(game)
  stat_before = stat_following_links(name)
  io.save(path_of(name), text) catch error {
    // Its last step, which syncs the folder, can fail after the new save has replaced the old.
    if not was_written(name, text, stat_before) { fail error }
  }
}

fn check_nothing_is_lost(game: Game, name: SaveName) {
  kind = kind_of_entry(name) else return

  // Even "anyway" couldn't replace a folder, a link or a pipe.
  if kind is not :file { fail io.error(path_of(name), :not_file) }

  older = read_game(name) catch _ { fail WouldLoseWork {} }
  is_same_site = older.deal.level == game.deal.level and older.deal.number == game.deal.number
  if not is_same_site or older.parts != game.parts.first_items(older.parts.size) {
    fail WouldLoseWork {}
  }
}

// The file has changed, and now has this text. The text alone wouldn't show that it was written,
// since an older save may have had the same.
fn was_written(name: SaveName, text: Str, stat_before: io.Stat?) -> Bool {
  stat_following_links(name) != stat_before and contents_of(name) == text
}

// Reads the file whose name is in lower case, or if nothing has that name, the one that was typed.
pub fn load(name: SaveName, as_typed: TypedName) -> Game {
  kind = kind_of_entry(name) catch _ { fail CannotLoad.unreadable }
  read_game(if kind is none { as_typed } else { name })
}

fn read_game(name: TypedName) -> Game { decode(contents_of(name) else fail CannotLoad.unreadable) }

// Returns none if the file is missing or unreadable.
fn contents_of(name: TypedName) -> Text? {
  stat = try stat_following_links(name)
  if stat.kind is not :file { return none }  // Reading a named pipe would hang the game.
  contents = io.read(path_of(name)) catch _ { return none }
  contents.utf8_lossy()
}

// Returns what has this name in the folder, or none if the name is free. It doesn't follow links,
// since even a broken one takes up the name. If it can't tell, it fails, so that a name is never
// mistaken for free.
fn kind_of_entry(name: SaveName) -> FileKind? {
  file_details.metadata(path_of(name), follow: false)?.kind
}

// Describes what reading this name would reach, so it follows links, as a read does. Returns none
// if that's missing or can't be looked at, since either way there's nothing to read.
fn stat_following_links(name: TypedName) -> io.Stat? {
  io.stat(path_of(name)) catch _ { none }
}

fn path_of(name: TypedName) -> Path { "./{name}.cottage" }

// Each part has its own line, so that undo takes back the same after a load.
fn encode(game: Game) -> Text {
  var text = "cottage {game.deal.level.name} {game.deal.number}\n"
  for part in game.parts { text.add("{command.spell(part)}\n") }
  text
}

// Deals the site again and plays each part through the rules, so nothing in the text is trusted.
fn decode(text: Str) -> Game {
  lines = text.lines()
  top = lines.find_where(line => not line.trim().is_empty()) else fail CannotLoad.not_a_save
  var game = Game.new(deal_named(lines[top]) else fail CannotLoad.not_a_save)
  for at in top + 1..lines.size {
    if lines[at].trim().is_empty() { continue }
    part = part_on(lines[at]) else fail CannotLoad.not_a_slide(at + 1)
    game.add_part(part) catch refusal { fail CannotLoad.refused(at + 1, game.site, part, refusal) }
  }

  game
}

// Reads "cottage easy 1".
fn deal_named(line: Str) -> Deal? {
  text = line.lower_ascii()
  ["cottage", level, number] = text.words().list() else return none
  Deal.new(command.parse_level(level), command.parse_number(number)) catch _ { none }
}

fn part_on(line: Str) -> Slide? {
  typed = command.parse(line) catch _ { return none }
  if typed is :slide(part) { part } else { none }
}

// The older attempt is on the same site, and each of its parts is in the same place in this one.
spec fn begins_with(game: Game, older: Game) -> Bool {
  older.deal.level == game.deal.level
    and older.deal.number == game.deal.number
    and older.parts.size <= game.parts.size
    and every at, part in older.parts { game.parts[at] == part }
}
