// Types into the built program, PROGRAM, on a terminal of its own, and checks what it draws.
import exec
import net
import settings
import tasks
import extra/tui

// Plays the program's output on `screen`, which is a terminal emulator, until that shows `text`.
fn wait_for(terminal: net.Conn, edit screen: tui.Pane, text: Str) {
  while not screen.frame(0).text().contains(text) {
    output = tasks.limit_waits(10s, () => terminal.next()) catch _ { none }
    _ = screen.push(output else panic("it didn't show {text}, but {screen.frame(0).text()}"))
  }
}

fn check_was_quick(step: Str, since: MonotonicTime) {
  taken = Clock.monotonic() - since
  if taken > 250ms { panic("{step} took {taken}") }
}

fn main() {
  program = settings.program("PROGRAM") else panic("PROGRAM isn't set")
  options = exec.Start {
    input: :terminal,
    output: :terminal,
    rows: 24,
    columns: 80,
    input_permit: exec.any_input(),
  }

  started = Clock.monotonic()
  :started(child) = exec.start(program, options) else panic("it didn't start")
  terminal = Exec.stream(child, :input) else panic("it has no terminal")
  var screen = tui.Pane.new(80, 24, 0)
  wait_for(terminal, edit screen, "The rules")
  check_was_quick("starting", started)
  terminal.add("\r".bytes)
  wait_for(terminal, edit screen, "✗ Iron pipe")
  terminal.add("l".bytes)
  wait_for(terminal, edit screen, "Solved")
  terminal.add("w".bytes)
  wait_for(terminal, edit screen, "Ames gets 108.40 ft")
  terminal.add("w".bytes)

  for number in 100..400 {
    asked = Clock.monotonic()
    terminal.add("t{number}\r".bytes)
    wait_for(terminal, edit screen, "Tract {number}")
    check_was_quick("opening {number}", asked)
  }

  terminal.add("t\x1b[200~Tract 247\r\x1b[201~".bytes)
  wait_for(terminal, edit screen, "399: 247")
  terminal.add("\r".bytes)
  wait_for(terminal, edit screen, "Tract 247")

  terminal.add("q".bytes)

  // Read to the end, since it can't end while the terminal's buffer is full.
  while tasks.limit_waits(10s, () => terminal.next()) is not none {}
  if not exec.wait_for_end(child) is :exited(0) { panic("it didn't end cleanly") }
}
