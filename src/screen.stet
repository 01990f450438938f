// The terminal that the tool was started from, if it has one. Ctrl-Z and Ctrl-C also stop or end
// whatever the tool's output is piped to, so what the operator mustn't miss goes straight there.
import exec { Exec }
import net { Conn, Net }
import unix { Process, Terminal }

// Returns false unless the terminal took the whole line. It never waits, so a firing can call it.
pub fn try_to_write_line(line: Str) -> Bool {
  terminal = open() else return false
  if could_be_stopped_by(terminal) { return false }
  text = "{line}\n"
  Net.write_some(terminal, text) is :sent(size) and size == text.size
}

// Waits for as long as the terminal takes.
pub fn write_line(line: Str) {
  if open() is some(terminal) { _ = Net.write(terminal, "{line}\n") }
}

// Only a program's own terminal will say which job is in its foreground.
pub fn is_standard_error() -> Bool {
  Terminal.is_terminal(:error)
    and Exec.standard_stream(:error) is :ok(stream)
    and Exec.foreground(stream) is :ok(_)
}

fn open() -> Conn? {
  :ok(terminal) = Exec.open_stream("/dev/tty", :writes) else return none
  terminal
}

// Under `stty tostop`, a write from the background freezes the tool. Unless the tool leads its job,
// it may be there at any moment, as a shell takes the terminal back from a script that has stopped.
fn could_be_stopped_by(terminal: Conn) -> Bool {
  Exec.modes(terminal) is :ok(modes)
    and modes.has(:tostop)
    and not (Exec.foreground(terminal) is :ok(job) and job == Process.pid())
}
