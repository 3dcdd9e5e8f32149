// Tries the built server over real sockets. Its path is in PROGRAM, and a free port is in PORT.
import exec
import net
import settings

fn main() {
  program = Env.get("PROGRAM") else panic("PROGRAM isn't set")
  port = settings.port("PORT") else panic("PORT isn't set")
  command = exec.any_program(program, ["--listen", "127.0.0.1:{port}"])
  :started(server) = exec.start(command, exec.Start { output: :pipe, error: :inherit })
    else panic("the server didn't start")
  if Exec.stream(server, :output)?.next() is none { panic("the server didn't start") }

  caller = net.connect("127.0.0.1", port)
  caller.add("plots n n\nmarker m 1 0 AB\ntrait t 1 2\nscan\n".bytes)
  if not (caller.next() else []).starts_with("started ") { panic("the call didn't start") }

  if exec.stop(server, :term, 15s) is not :exited(0) { panic("the server didn't stop cleanly") }
}
