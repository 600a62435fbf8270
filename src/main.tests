// These tests run the real main on a fake terminal. Time is simulated, so waiting takes no time.
import sockets { FakeSignals }
import system { FakeEnv, FakeLog, FakeStdin, FakeStdout }
import unix { FakeTerminal }

with Env = FakeEnv.new(),
  Log = FakeLog.new(),
  Signals = FakeSignals.new(),
  Stdin = FakeStdin { input: [], stays_open: true },
  Stdout, Console = FakeStdout.new(),
  Terminal = FakeTerminal.new()

test "quit ends the program, and the terminal is put back" {
  // If the command were lost, the program would rightly keep running.
  run_as_written()
  Stdin.after(1s, "kitchen\r")
  Stdin.after(2s, "quit\r")
  expect main() == 0 and Terminal.mode is :normal
  expect Stdout.out.contains("oven")
}

test "the program goes on after “exit study”, and ends at “exit”" {
  run_as_written()
  Env.arguments = ["--party", "7"]
  Stdin.after(1s, "enter study\rexit study\rquit knitting\r")
  Stdin.after(2s, "kitchen\r")
  Stdin.after(3s, "exit\r")
  expect main() == 0 and Stdout.out.contains("oven")
}

test "Ctrl-C isn't a success" {
  run_as_written()
  Stdin.after(1s, "\x03")
  expect main() == 130
}

test "the terminal is put back after SIGTERM" {
  run_as_written()  // If the signal were lost, the program would rightly keep running.
  Signals.after(1s, :term)
  _ = main()
  expect Terminal.mode is :normal and Signals.exit_signal == :term
}

test "it says so if there's no terminal" {
  Terminal.attached = false
  expect main() == 1 and Log.lines.any(line => line.contains("can't use the terminal"))
}

test "--solution prints the party's commands, and needs no terminal" {
  Terminal.attached = false
  Env.arguments = ["--party", "7", "--solution"]
  expect main() == 0 and Stdout.out == "{walkthrough.prepare(7).commands.join("\n")}\n".bytes
}

test "-p is short for --party" {
  Env.arguments = ["-p", "7", "--solution"]
  solution = walkthrough.prepare(7).commands
  expect main() == 0 and Stdout.out == "{solution.join("\n")}\n".bytes and solution.size == 22
}

test "a solution needs a party, and a party's number has to be in range" {
  Env.arguments =
    each("--solution", "--party -1", "--party 4294967296").words().map(word => Text(word))
  expect main() == 2
}

test "--hazy plays a hazy party, with or without a number" {
  run_as_written()
  Env.arguments = each("--hazy", "--party 7 --hazy").words().map(word => Text(word))
  Stdin.after(1s, "quit\r")
  expect main() == 0 and Stdout.out.contains("hazy party")
}

test "a hazy party's solution is the plain one's" {
  Env.arguments = ["--party", "7", "--hazy", "--solution"]
  expect main() == 0 and Stdout.out == "{walkthrough.prepare(7).commands.join("\n")}\n".bytes
}
