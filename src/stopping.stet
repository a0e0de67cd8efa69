// Lets a signal stop a search at any moment. The search has a thread of its own, so that this one
// is always free to notice a signal and close the output.
import cores
import sockets
import tasks
import unix
import ./driver { Driver }
import ./output { Output, Printer }

const stop_signals: List<unix.SignalKind> = [:int, :term, :hup]

// After a signal, the program is killed if even standard error is stuck for this long. A second
// Ctrl-C doesn't wait.
const stop_limit = output.grace + 5s

locked port Searcher = cores.Crew<Driver>

// Runs the search, and prints its closing lines. After a signal, the program then ends by that.
pub fn run_until_signal(driver: Driver) {
  printer = Printer(driver.request, output.is_stdout_a_file())
  (_, received) = sockets.until_signal(stop_signals, stop_limit, () => {
    sockets.receive_signals(stop_signals, signals => {
      with Output = copy printer, Searcher = cores.Crew<Driver>.new(1) {
        output.with_grace(() => {
          cores.with_threads(
            Searcher,
            () => watch(driver, signals),
            (take started) => started.run(),
          )
        })
      }
    })
  })

  if received is some(signal) { Signals.exit_with_signal(signal) }
}

// Starts the search, and closes the output once that has ended or a signal has come.
fn watch(driver: Driver, signals: sockets.SignalQueue) {
  // If the system refuses a thread, the search still runs, and only a signal's range is lost.
  if not Searcher.start(driver) { driver.run() }
  output.close()
  if Output.is_stopped() and latest(signals) is some(signal) {
    // Returning would wait for the search's window.
    Signals.exit_with_signal(signal)
    tasks.quit(signal.exit_code())
  }
}

// The queue may begin with signals that a background job was told to ignore.
fn latest(signals: sockets.SignalQueue) -> unix.SignalKind? {
  as_cleanup(() => {
    var last: unix.SignalKind? = none
    while signals.next(wait: 0s) is some(signal) { last = signal }
    last
  })
}
