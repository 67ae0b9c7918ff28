// Handles one connection: it reads each line, runs it, and sends the reply.
import net
import shared_state
import tasks
import server/listener
import ./commands
import ./protocol { Command }
import ./refusal { Refusal }
import ./reply { Reply }
import ./state { Shared }

const max_line_size = 256
const memory_per_entry = 400  // About what it takes to list one piece or mark, in bytes.
const stuck_after = 1s        // A write to a client that has hung up fails much sooner than this.

pub const options: listener.Options = listener.Options {
  files_per_connection: 0,
  idle_timeout: forever,  // An app may be quiet between commands for as long as it likes,
  read_timeout: 60s,      // but not partway through one.
  shutdown_timeout: 4s,
}

pub fn handle_connection(edit connection: listener.Connection) {
  // No reply waits for a later command. The listener may hold back what's sent, until a flush.
  claim before run_line(_, _, _) {
    after listener.Connection.send(_, _) returned _ { listener.Connection.flush called }
  }

  // A client may send several commands and hang up without reading. Those that have arrived still
  // run, with no replies.
  var has_hung_up = false
  loop {
    if not has_hung_up { has_hung_up = flush_reply(edit connection) is :hung_up }
    line = if has_hung_up { leftover_line(edit connection) } else { wait_for_line(edit connection) }
    run_line(edit connection, line, has_hung_up) catch Refusal(refusal) {
      if not has_hung_up { connection.send("ERR {refusal.name}\n") }

      // The client may be speaking another protocol, so its later lines mustn't run as commands.
      if refusal is :unknown_command { return }
    }
  }
}

type Delivery = sent | hung_up

// This fails if the reply was stuck unread, since the commands behind it may be out of date.
fn flush_reply(edit connection: listener.Connection) -> Delivery {
  started = Clock.monotonic()
  connection.flush() catch reason {
    if Clock.monotonic() - started >= stuck_after { fail reason }
    return :hung_up
  }

  :sent
}

// A full server may give the place of a client that's stuck partway through a line to a newcomer,
// but never that of a quiet one, even if it has yet to send its first command.
fn wait_for_line(edit connection: listener.Connection) -> List<u8> {
  connection.mark_idle()  // A shutdown doesn't wait for a connection that is between requests.
  connection.evict_when_full = :never
  _ = connection.peek(1)
  connection.evict_when_full = options.evict_when_full
  connection.read_line(max_line_size)
}

// `read_line` refuses once a write has failed, so this does its job on the input that had arrived.
// It ends the connection where `read_line` would have waited or failed.
fn leftover_line(edit connection: listener.Connection) -> List<u8> {
  input = connection.buffered()
  end = input.find('\n') else fail listener.EndReason.aborted
  line = copy (input[..end].strip_suffix("\r") else input[..end])
  if line.size > max_line_size or not tasks.yield_now() { fail listener.EndReason.aborted }
  connection.skip(end + 1)
  line
}

fn run_line(edit connection: listener.Connection, line: [u8], has_hung_up: Bool) {
  command = protocol.parse(line)
  if has_hung_up {
    // Nobody would read a query's reply, and no memory could be reserved for a long one.
    if not command.is_query() { _ = run_command(command) }
    return
  }

  if command is :show_take(number) { connection.reserve_memory(memory_to_list(number)) }
  send_reply(edit connection, run_command(command))
}

fn run_command(command: Command) -> Reply {
  shared_state.change(Shared, (state, _) => commands.run(edit state, command, Clock.monotonic()))
}

// This is an estimate, since a take that isn't done can grow before it's listed.
fn memory_to_list(number: Int) -> Int {
  entries = shared_state.read(Shared, state => state.recorder.reel.get(number)?.entry_count())
  (entries else 0) * memory_per_entry
}

fn send_reply(edit connection: listener.Connection, answer: Reply) {
  match answer {
    :ok => connection.send("OK\n")
    :fields(fields) => connection.send("OK {fields}\n")
    :listing(lines) => {
      connection.send("OK {lines.size}\n")
      for line in lines { connection.send("{line}\n") }
    }
  }
}

// The listener calls this whenever a connection ends, unless handle_connection returned normally.
pub fn send_goodbye(socket: net.Conn, reason: listener.EndReason) {
  match reason {
    :full => _ = Net.write(socket, "ERR server_full\n")
    :too_long => _ = Net.write(socket, "ERR line_too_long\n")
    :draining | :idle | :stopped(_) | :closed | :aborted => {}
  }
}
