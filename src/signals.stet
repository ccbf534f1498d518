// Ctrl-C, an ordinary kill and a closed terminal, which otherwise end the program at once.
import sockets
import tasks

// Runs `work` to its end. If one of those signals comes meanwhile, it ends the program when main
// returns, so that a script doesn't go on to emboss. A second Ctrl-C doesn't wait.
pub fn held_during<E>(work: fn() fails E) fails E {
  (_, received) =
    sockets.until_signal([:int, :term, :hup], forever, () => tasks.uncanceled(forever, work))
  if received is some(signal) { Signals.exit_with_signal(signal) }
}
