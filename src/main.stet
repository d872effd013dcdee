// courtside
//
// A drill for basketball statisticians, on the whole terminal.
import cli
import io
import random
import screen_io { ScreenIo }
import terminal
import extra/term_ui as ui
import ./roster { Roster }
import ./view

// Narrates an invented basketball game, for you to keep its statistics.
data Options {
  game: u32?,  // replay the game with this number
}

Options is cli.Cli { game as "--game NUMBER" }

// A game that's picked at random has a number that's short enough to remember.
const random_games = 100_000

// How long the program has to finish after a signal such as SIGTERM.
const time_to_stop = 5s

// Takes over the terminal, runs the view until it ends, and then puts the terminal back.
fn run_on_screen(edit teams: Roster) -> ui.Ending {
  (ending, received) = terminal.full_screen(time_to_stop, screen => with ScreenIo = screen.io() {
    ui.run(edit teams, (edit draft, edit provider) => with ui.View = edit provider {
      view.show(draft)
    })
  })

  // If a signal stopped the program, it exits by that signal once main has returned.
  if received is some(signal) { Signals.exit_with_signal(signal) }
  ending
}

fn main() -> u8 {
  options = cli.read<Options>("courtside") catch e { return cli.report(e) }
  var rng = random.new(options.game else u32(Random.below(random_games)))
  var teams = Roster.invent(edit rng)
  ending = run_on_screen(edit teams) catch e {
    return io.report(1, "courtside: can't use the terminal: {e}")
  }

  match ending {
    :quit => 0
    :interrupted => 130  // as a shell reports Ctrl-C
  }
}
