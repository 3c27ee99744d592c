// Reads a command from each line of standard input, and prints the reply.
import cli
import io
import ./deal { Deal, Level, SiteNumber }
import ./game { Game }
import ./talk

// A sliding block puzzle on a building site, around a cottage whose owner won't sell.
data Options {
  level: Level = :easy,  // how hard a site to deal
  site: SiteNumber?,     // which site to deal, instead of a random one
}

Options is cli.Cli { level as "--level", site as "--site NUMBER" }

fn main() -> u8 {
  options = cli.read<Options>("cottage") catch e { return cli.report(e) }
  var game = Game.new(Deal.new(options.level, options.site else deal.random_number()))
  Console.print(talk.welcome(game))
  converse(edit game) catch e { return io.report(1, "cottage: {e}") }
  0
}

fn converse(edit game: Game) {
  var input = io.stdin()
  while input.read_line() is some(line) {
    reply = talk.respond(edit game, line.utf8_lossy()) else return
    Console.print(reply)
  }
}
