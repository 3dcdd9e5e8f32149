// Handles one connection, which carries one call.
import net
import tasks
import server/listener { Connection }
import ./replies
import ./request { Reader, Request }

const max_line_size = 512 << 10  // enough for the longest plot name for every plant

pub const options: listener.Options = listener.Options {
  shutdown_timeout: 10s,
  request_read_timeout: 10m,
  files_per_connection: 0,
  memory_per_connection: 64 << 20,
  limits: tasks.Limits { cpu: :per_slice(60s), memory: 256 << 20 },
}

pub fn handle_connection(edit connection: Connection) {
  request = read_request(edit connection) else return
  connection.send(replies.started(request))
}

// Returns none if a line was bad, once the caller has been told why.
fn read_request(edit connection: Connection) -> Request? {
  connection.mark_idle()  // A shutdown doesn't wait for a caller who hasn't begun.
  var reader = Reader(), line_number = 0
  loop {
    line = connection.read_line(max_line_size)
    line_number += 1
    request = reader.add_line(line) catch invalid {
      connection.send("error bad_request line {line_number}: {invalid.reason}\n")
      return none
    }

    if request is not none { return request }
  }
}

pub fn send_goodbye(socket: net.Conn, reason: listener.EndReason) {
  goodbye: Text = match reason {
    :full => "error full the server has no room for another call\n"
    :draining => "error shutting_down the server is stopping\n"
    :idle => "error timed_out the call took too long to arrive\n"
    :too_long => "error bad_request a line has at most {max_line_size} bytes\n"
    :stopped(_) | :closed | :aborted => return
  }

  _ = Net.write(socket, goodbye)
}
