// Carries out the player's commands, and words the replies.
import io
import ./command { SaveName, TypedName }
import ./deal { Deal, random_number }
import ./drawing { draw, piece_letter }
import ./game { Game }
import ./hints
import ./joining { are_first_slides, carries_on }
import ./saves
import ./site { Refusal, Site, Slide, is_legal, is_slide, keeps_bolted_pieces }

const help = """
  Slide each piece onto its foundation, which has the same letter in lower case.
  A piece that stops there is bolted down (#), and never moves again.
  The cottage /^\\ needs a path (░) to the street, even in the middle of a slide.
  If a bolted piece makes the site hopeless, you're told how far to go back.
  A slide of the same piece in the same direction joins your last one: the two
  count as one, and undo takes back only the last part that you typed.

    a left 2       slide A two squares: up, down, left or right ("al2" for short)
    hint           suggest the next slide of a shortest solution: if it can,
                   one that joins your last. It warns you if stopping partway
                   could bolt the piece down
    undo           take back a slide, unless it bolted a piece down
    slides         list the slides that count
    restart        begin this site again
    restart 5      begin again, and replay your first 5 slides
    new hard 12    deal a site, by level (easy, medium, hard) and number if given
    save mine      write this attempt to the text file mine.cottage in this folder
                   (if that file holds something that this attempt doesn't, it's
                   kept, unless you type "save mine anyway")
    load mine      replace this game with the one in mine.cottage ("load Mine"
                   reads Mine.cottage, if there's no mine.cottage)
    look           draw the site again
    help           show this
    quit           leave
  """

pub fn welcome(game: Game) -> Text {
  """
    THE COTTAGE STAYS PUT
    A tower is going up, and she isn't selling. Slide each piece (A) onto its
    foundation (a), where it's bolted down for good, and never cut her cottage off
    from the street. Type a slide, such as "a left 2", or "hint", or "help".
    {view(game)}
    """
}

// Returns the reply to a line, or none if the player has quit.
pub fn respond(edit game: Game, line: Str) -> Text? {
  // Whatever the player types, a bolted piece stays put, unless they ask for a fresh start.
  claim command.parse(line) returns :restart | :restart_keeping(_) | :new(_, _) | :load(_)
    or keeps_bolted_pieces(old game.site.pieces, game.site.pieces)

  // The part that was read is the one that's judged and made.
  claim if command.parse(line) returns :slide(part) {
    if is_legal(old game.site.lot, old game.site.pieces, part) {
      is_slide(old game.site, part, game.site)
        and game.slide_count
          == (old game).slide_count + if carries_on(old game.parts, part) { 0 } else { 1 }
    } else {
      identical(game, old game)
    }
  }

  // Asking for a hint, looking or mistyping never costs them anything.
  claim command.parse(line) returns :slide(_)
      | :undo
      | :restart
      | :restart_keeping(_)
      | :new(_, _)
      | :load(_)
    or identical(game, old game)

  // A restart keeps just the slides that were asked for, or else changes nothing.
  claim if command.parse(line) returns :restart_keeping(asked) {
    if asked is some(kept) and 0 <= kept <= (old game).slide_count {
      are_first_slides(game.parts, kept, old game.parts) and identical(game.deal, old game.deal)
    } else {
      identical(game, old game)
    }
  }

  // A load that fails changes nothing, and one that works gives the game that was read.
  claim if command.parse(line) returns :load(as_typed) {
    if saves.load returned _ {
      any saves.load(name, fallback) returned loaded {
        name == as_typed.lower_ascii() and fallback == as_typed and identical(game, loaded)
      }
    } else {
      identical(game, old game)
    }
  }

  // Nothing is saved unasked, under another name, or "anyway" unless they said so.
  claim before saves.save(_, name, anyway) {
    command.parse(line) returns :save(asked, said_anyway)
      and asked == name
      and said_anyway == anyway
  }

  claim never uses files except [files.read, saves.save]

  wanted = command.parse(line) catch mistake { return mistake.message }
  match wanted {
    :slide(part) => play(edit game, part)
    :hint => hint(game)
    :undo => undo(edit game)
    :slides => list_slides(game)
    :restart => {
      game.restart()
      view(game)
    }
    :restart_keeping(asked) => restart_keeping(edit game, asked)
    :new(level, number) => {
      game = Game.new(Deal.new(level else game.deal.level, number else random_number()))
      view(game)
    }
    :save(name, anyway) => save(game, name, anyway)
    :load(as_typed) => load(edit game, as_typed)
    :look => view(game)
    :help => help
    :quit => none
  }
}

fn play(edit game: Game, part: Slide) -> Text {
  game.add_part(part) catch refusal { return explain(game.site, part, refusal) }

  name = piece_name(game.site, part.piece)
  news = if game.site.is_finished() {
    verdict(game)
  } else if game.site.pieces[part.piece].is_bolted() {
    "You bolt down {name}.{outlook(game)}"
  } else {
    "You slide {name} {part.direction.name} {part.distance}."
  }

  "{view(game)}\n{news}"
}

fn undo(edit game: Game) -> Text {
  game.undo() catch reason {
    return match reason {
      :no_slides => "There's no slide to take back."
      :bolted => "That slide bolted a piece down for good. Type \"restart\" to begin again."
    }
  }

  "{view(game)}\nYou take back a slide."
}

fn restart_keeping(edit game: Game, asked: Int?) -> Text {
  if asked is some(kept) and 0 <= kept <= game.slide_count {
    game.restart(kept)
    "{view(game)}\nYou begin again and replay {slides_text(kept)}.{outlook(game)}"
  } else {
    "Say how many slides to keep, from 0 to {game.slide_count}."
  }
}

fn save(game: Game, name: SaveName, anyway: Bool) -> Text {
  saves.save(game, name, anyway) catch problem {
    return match problem {
      saves.WouldLoseWork(_) => """
        Not saved: "{name}" holds something that this attempt doesn't.
        Type "save {name} anyway" to replace it.
        """
      io.Error(_) => "Can't save \"{name}\"."
    }
  }

  "Saved {slides_text(game.slide_count)} as \"{name}\"."
}

fn load(edit game: Game, as_typed: TypedName) -> Text {
  name: SaveName = as_typed.lower_ascii()
  game = saves.load(name, as_typed) catch problem {
    reason = match problem {
      :unreadable => return "Can't read \"{name}\"."
      :not_a_save => "it isn't a saved game."
      :not_a_slide(line_number) => "line {line_number} isn't a slide."
      :refused(line_number, site, part, refusal) =>
        "line {line_number} is refused.\n{explain(site, part, refusal)}"
    }

    return "Can't load \"{name}\": {reason}"
  }

  "{view(game)}\nYou load \"{name}\", with {slides_text(game.slide_count)}.{outlook(game)}"
}

fn list_slides(game: Game) -> Text {
  lines = slide_lines(game)
  if lines.is_empty() { "No slides yet." } else { lines.join("\n") }
}

fn slide_lines(game: Game) -> List<Text> {
  claim result.size == game.slide_count

  slides = game.slides()
  var lines = List<Text>()
  for at, slide in slides {
    mark = if bolted_at(game.site, slides, at) { " (bolted)" } else { "" }
    lines.push("{at + 1}. {command.spell(slide)}{mark}")
  }

  lines
}

// A bolted piece never slides again, so it was bolted by the last slide that it made.
fn bolted_at(site: Site, slides: [Slide], at: Size) -> Bool {
  piece = slides[at].piece
  site.pieces[piece].is_bolted() and not slides[at + 1..].any(later => later.piece == piece)
}

fn hint(game: Game) -> Text {
  slides = hints.best_solution(game) else return warning(game)
  next = slides.first() else return "Every piece is bolted down."
  advice = "Try \"{command.spell(next)}\". You can finish in {slides_text(slides.size)}."
  if not game.site.bolts_if_cut_short(next) { return advice }

  name = piece_name(game.site, next.piece)
  "{advice}\nType it in one go, since stopping on the way can bolt down {name}."
}

fn explain(site: Site, part: Slide, refusal: Refusal) -> Text {
  reason = match refusal {
    :no_such_piece => return "There's no piece {piece_letter(part.piece)}."
    :bolted => "is bolted down for good"
    :leaves_lot => "would leave the lot"
    :hits_cottage => "would hit the cottage"
    :hits_piece(other) => "would hit {piece_name(site, other)}"
    :cuts_off_cottage => "would cut the cottage off from the street"
  }

  "No: {piece_name(site, part.piece)} {reason}."
}

// Returns the lines to add to a reply if the site is finished, or can't be.
fn outlook(game: Game) -> Text {
  if game.site.is_finished() { return "\n{verdict(game)}" }
  if game.is_hopeless() { "\n{warning(game)}" } else { "" }
}

fn warning(game: Game) -> Text {
  """
    A bolted piece is in the way, so this site can't be finished.
    Type "restart {game.safe_count}" to go back to just before it went wrong.
    """
}

fn verdict(game: Game) -> Text {
  extra = game.slide_count - game.deal.par()
  score = if extra == 0 {
    "That's par, and it can't be done in fewer."
  } else {
    "That's {extra} over par."
  }

  """
    The tower goes up, and the cottage stays put! You took {game.slide_count} slides.
    {score} Type "new" for another site.
    """
}

fn view(game: Game) -> Text {
  pieces = game.site.pieces
  bolted = pieces.count(piece => piece.is_bolted())
  status = [
    "Site {game.deal.number} ({game.deal.level.name})",
    "Slides: {game.slide_count}",
    "Par: {game.deal.par()}",
    "Bolted: {bolted} of {pieces.size}",
  ]
  "\n{draw(game.site).join("\n")}\n{status.join("   ")}"
}

// Unlike with_noun, this adds no commas, so the number matches the status line and can be typed.
fn slides_text(number: Int) -> Text {
  if number == 1 { "1 slide" } else { "{number} slides" }
}

fn piece_name(site: Site, index: Size) -> Text {
  "{site.pieces[index].kind.noun} {piece_letter(index)}"
}
