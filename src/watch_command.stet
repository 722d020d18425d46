// `cuckoo watch`, which takes over the terminal and shows a run on it.
import io
import screen_io { ScreenIo }
import system
import terminal
import extra/term_ui as ui
import ./app { App }
import ./command_line { RingSize, RunClocks, RunOptions, max_run_clocks }
import ./opening { Opening }
import ./view

// How long the screen has to close after a signal such as SIGTERM.
const time_to_stop = 5s

pub fn run_watch(size: RingSize<RunClocks>, options: RunOptions) -> u8 {
  Opening { run, seed, forbidden } = Opening.new(options, size.clocks, max_run_clocks)
  if forbidden is some(move) { return opening.report_forbidden(move) }

  var state = App.new(run, is_paused: options.start is not none)
  (ending, received) = terminal.full_screen(time_to_stop, screen => with ScreenIo = screen.io() {
    ui.run(
      edit state,
      ui.Options { uses_mouse: false },
      (edit draft, edit provider) => with ui.View = edit provider { view.show(edit draft, seed) },
    )
  }) catch e {
    if e is system.FsError(:invalid) and not Terminal.is_terminal(:input) {
      return io.report(1, "cuckoo: standard input must be a terminal (settle doesn't need one)")
    }

    return io.report(1, "cuckoo: can't use the terminal: {e} (settle doesn't need one)")
  }

  // This takes effect when main returns.
  if received is some(signal) { Signals.exit_with_signal(signal) }

  match ending {
    :quit => 0
    :interrupted => 130  // as a shell reports Ctrl-C
  }
}
