// courtside
//
// A drill for basketball statisticians, on the whole terminal.
import cli
import io
import screen_io { ScreenIo }
import terminal
import extra/term_ui as ui
import ./app { App }
import ./event { BookKind }
import ./game { Game }
import ./narration { Quarter }
import ./view

// Narrates an invented basketball game, for you to keep its statistics.
data Options {
  game: u32?,               // replay the game with this number
  quarters: Quarter = 4,    // how many quarters to play
  book: BookKind = :basic,  // full adds assists, blocks, turnovers and steals
}

Options is cli.Cli { game as "--game NUMBER", book as "--book" }

// A game that's picked at random has a number that's short enough to remember.
const random_games = 100_000

// How long the program has to finish after a signal such as SIGTERM.
const time_to_stop = 5s

// Takes over the terminal, runs the view until it ends, and then puts the terminal back.
fn run_on_screen(edit app: App) -> ui.Ending {
  // Without this, a code that's typed straight after Esc would lose its first letter.
  options = ui.Options { uses_alt: false }
  (ending, received) = terminal.full_screen(time_to_stop, screen => with ScreenIo = screen.io() {
    ui.run(edit app, options, (edit draft, edit provider) => with ui.View = edit provider {
      view.show(edit draft)
    })
  })

  // If a signal stopped the program, it exits by that signal once main has returned.
  if received is some(signal) { Signals.exit_with_signal(signal) }
  ending
}

fn main() -> u8 {
  options = cli.read<Options>("courtside") catch e { return cli.report(e) }
  number = options.game else u32(Random.below(random_games))
  var app = App.new(Game.invent(number, options.quarters, options.book))
  ending = run_on_screen(edit app) catch e {
    return io.report(1, "courtside: can't use the terminal: {e}")
  }

  if app.drill.phase is :finished(review) {
    Console.print("{app.drill.title()}: {review.verdict()}")
  }

  match ending {
    :quit => 0
    :interrupted => 130  // as a shell reports Ctrl-C
  }
}
