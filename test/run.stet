// Plays a whole party, plain and then hazy, in the built program, PROGRAM, on a terminal of its
// own, by typing the solution that the program prints for it.
import exec
import net
import tasks
import extra/tui

// Plays the program's output on `screen`, which is a terminal emulator, until that shows `text`.
fn wait_for(terminal: net.Conn, edit screen: tui.Pane, text: Str) {
  while not screen.frame(0).text().contains(text) {
    output = tasks.limit_waits(10s, () => terminal.next()) catch _ { none }
    _ = screen.push(output else panic("it didn't show {text}, but {screen.frame(0).text()}"))
  }
}

fn main() {
  play([], "Monday (3)  Wednesday (5)  Friday (3)", "The End.")
  play(["--hazy"], "Monday  Wednesday  Friday (1)", "You never put a foot wrong.")
}

// `counts` is what the top line should show once every guest is in.
fn play(flags: List<Text>, counts: Str, ending: Str) {
  program = Env.get("PROGRAM") else panic("PROGRAM isn't set")
  last_party: List<Text> = [copy Str(program), "--party", "4294967295"] + flags
  solution = exec.output(exec.any_command(last_party + ["--solution"]))
  options = exec.Start {
    input: :terminal,
    output: :terminal,
    rows: 24,
    columns: 80,
    input_permit: exec.any_input(),
  }

  :started(child) = exec.start(exec.any_command(last_party), options) else panic("it didn't start")
  terminal = Exec.stream(child, :input) else panic("it has no terminal")
  var screen = tui.Pane.new(80, 24, 0)
  wait_for(terminal, edit screen, "Thank you for the scarf!")
  lines = solution.lines()
  answers = lines.count(line => line == "answer")  // These come first.
  for line in lines[..answers] { terminal.add("{line}\r".bytes) }
  wait_for(terminal, edit screen, counts)
  for line in lines[answers..] { terminal.add("{line}\r".bytes) }
  wait_for(terminal, edit screen, ending)
  wait_for(terminal, edit screen, "Monday  Wednesday  Friday  ")
  terminal.add("quit\r".bytes)

  // Read to the end, since it can't end while the terminal's buffer is full.
  while tasks.limit_waits(10s, () => terminal.next()) is not none {}
  if not exec.wait_for_end(child) is :exited(0) { panic("it didn't end cleanly") }
}
