// assigner STOPES LOADS
//
// A full-screen picker that assigns unallocated bucket loads to stopes.
import cli
import io
import screen_io { ScreenIo }
import system
import terminal
import extra/term_ui as ui
import ./app { App }
import ./records { Records }
import ./view

// The records are changed only by a save, and only the clerk's two commands make one.
claim never uses files except [files.read, Records.save]
claim never uses Records.save except [App.assign, App.answer]

// Assigns unallocated bucket loads to stopes.
data Options {
  stopes: cli.File,  // a CSV file of stope, fired_at, fired_tonnes and tolerance_tonnes
  loads: cli.File,   // a CSV file of load, drawn_at, loader, tonnes and stope
}

Options is cli.Cli { stopes as "STOPES", loads as "LOADS" }

// How long the program has to finish after a signal such as SIGTERM.
const time_to_stop = 5s

// Takes over the terminal, runs the view until it ends, and then puts the terminal back.
fn run_on_screen(edit app: App) -> ui.Ending {
  (ending, received) = terminal.full_screen(time_to_stop, screen => with ScreenIo = screen.io() {
    ui.run(edit app, view.options, (edit draft, edit provider) => with ui.View = edit provider {
      view.show(edit draft)
    })
  })

  // If a signal stopped the program, it exits by that signal once main has returned.
  if received is some(signal) { Signals.exit_with_signal(signal) }
  ending
}

fn main() -> u8 {
  options = cli.read<Options>("assigner") catch e { return cli.report(e) }
  records = Records.open(options.stopes.path(), options.loads.path()) catch e {
    return io.report(1, "assigner: {system.unquoted_line(e.message)}")
  }

  var app = App.new(records)
  ending = run_on_screen(edit app) catch e {
    return io.report(1, "assigner: can't use the terminal: {e}")
  }

  match ending {
    :quit => 0
    :interrupted => 130  // as a shell reports Ctrl-C
  }
}
