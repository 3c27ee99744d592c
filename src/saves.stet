// Keeps an attempt in a plain text file, which players may edit and swap.
import io
import ./command { SaveName }
import ./game { Game }

// If this fails, any older save stays whole.
pub fn save(game: Game, name: SaveName) {
  text = encode(game)
  io.save(path_of(name), text) catch error {
    // Its last step, which syncs the folder, can fail after the new save has replaced the old.
    if contents_of(name) != text { fail error }
  }
}

// Returns none if the file is missing or unreadable.
fn contents_of(name: SaveName) -> Text? {
  path = path_of(name)
  stat = try (io.stat(path) catch _ { none })
  if stat.kind is not :file { return none }  // Reading a named pipe would hang the game.
  contents = io.read(path) catch _ { return none }
  contents.utf8_lossy()
}

fn path_of(name: SaveName) -> Path { "./{name}.cottage" }

fn encode(game: Game) -> Text {
  var text = "cottage {game.deal.level.name} {game.deal.number}\n"
  for slide in game.history { text.add("{command.spell(slide)}\n") }
  text
}
