// loaves [NAME] [--smallest N]
//
// Runs the game on the terminal until the player quits.
import cli
import io
import screen_io { ScreenIo }
import terminal
import extra/term_ui as ui
import ./archive { Desk, DeskState, OnDisk }
import ./bread { RowEnd, least_playable_row_end }
import ./saving { Records, Sitting }
import ./scribe { Name }
import ./view

// A record is written only by the function that first checks what it would replace.
claim never uses files except [files.read, archive.lock, archive.write]

type SmallestOption = Int
  where least_playable_row_end <= it <= bread.most_parts, "has to be a whole number from 10 to 24"

// Share bread among Egyptian workers, in fewer pieces than the greedy method.
data Options {
  name: Name?,                    // the scribe who is playing, or else Guest
  smallest: SmallestOption = 24,  // end the row of sizes at 1/N, where N is from 10 to 24
}

Options is cli.Cli { name as "NAME", smallest as "--smallest N" }

// How long the program has to finish after a signal such as SIGTERM.
const time_to_stop = 5s

// Takes over the terminal, runs the view until it ends, and then puts the terminal back.
fn run_on_screen(edit sitting: Sitting) -> ui.Ending {
  (ending, received) = terminal.full_screen(time_to_stop, screen => with ScreenIo = screen.io() {
    ui.run(edit sitting, (edit draft, edit provider) => with ui.View = edit provider {
      view.show(edit draft)
    })
  })

  // If a signal stopped the program, it exits by that signal once main has returned.
  if received is some(signal) { Signals.exit_with_signal(signal) }
  ending
}

fn main() -> u8 {
  options = cli.read<Options>("loaves") catch e { return cli.report(e) }
  with Desk = DeskState.new() {
    with Records = OnDisk {} { play(options.name else scribe.guest, options.smallest) }
  }
}

fn play(name: Name, row_end: RowEnd) -> u8 {
  proved require row_end >= least_playable_row_end

  var sitting = archive.open(name) catch refusal {
    return match refusal {
      :already_playing => io.report(1, "loaves: {name} is already playing in another window")
      :unreadable(reason) => io.report(1, "loaves: can't read the record {reason}")
      :damaged(file) => io.report(1, "loaves: the record {file} is damaged")
    }
  }

  sitting.set_row_end(row_end)
  ending = run_on_screen(edit sitting) catch e {
    return io.report(1, "loaves: can't use the terminal: {e}")
  }

  match ending {
    :quit => 0
    :interrupted => 130  // as a shell reports Ctrl-C
  }
}
