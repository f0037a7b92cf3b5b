// Handles one connection. A write gets its reply only once it's safely on disk.
import error
import net
import server/listener
import server/rules
import server/store
import ./access { Accounts, Caller }
import ./archive
import ./commands
import ./names { Name }
import ./protocol
import ./queries
import ./rejection { Rejection }
import ./state { database, PacketKey, PageKey }
import ./uploads

const max_login_size = 512

// The longest place has 8,000 numbers. None has over nine digits, since a fit gives out at most
// 8,000 new ones, and takes at least one of the packet's 20,000 uploads to do it.
const max_line_size = 80 << 10

pub const options: listener.Options = listener.Options {
  idle_timeout: 10m,  // Long enough to clear a paper jam.
  request_read_timeout: 60s,
  shutdown_timeout: 4s,
  memory_per_connection: 2 * uploads.max_piece_size,
}

pub fn handle_connection(edit connection: listener.Connection, accounts: Accounts) {
  caller = sign_in(edit connection, accounts) else return
  loop {
    connection.mark_idle()  // A shutdown doesn't wait for a connection that is between requests.
    line = connection.read_line(max_line_size)
    respond(edit connection, caller, line) catch e {
      match e {
        // What follows may not be a command either, so it mustn't be run as one.
        Rejection(reason) if reason is :syntax | :denied =>
          return connection.send("ERR {reason.name}\n")
        Rejection(reason) => connection.send("ERR {reason.name}\n")
        error.Error(failure) => {
          Log.line("the store failed: {failure}")
          return connection.send("ERR down\n")
        }
        listener.EndReason(reason) => fail reason
      }
    }
  }
}

pub fn send_goodbye(socket: net.Conn, reason: listener.EndReason) {
  match reason {
    :full => _ = Net.write(socket, "ERR busy\n")
    :too_long => _ = Net.write(socket, "ERR syntax\n")
    :draining | :idle | :stopped(_) | :closed | :aborted => {}
  }
}

// Answers the connection's first line, and returns none if that didn't sign anyone in.
fn sign_in(edit connection: listener.Connection, accounts: Accounts) -> Caller? {
  line = connection.read_line(max_login_size)
  token = protocol.parse_login(line) else {
    connection.send("ERR denied\n")
    return none
  }

  match accounts.sign_in(connection.socket, token) {
    :valid(caller) => {
      connection.send("OK\n")
      return caller
    }
    :invalid => connection.send("ERR denied\n")
    :try_later => connection.send("ERR busy\n")
  }

  none
}

fn respond(edit connection: listener.Connection, caller: Caller, line: [u8]) {
  reply = match protocol.parse(line) {
    :command(packet, command) => {
      key = own_packet(caller, packet)
      database.change(rules.no_caller(), (state, _) => commands.run(edit state, key, command))
    }
    :piece(packet, run, position, piece) => {
      page: PageKey = (own_packet(caller, packet), run, position)
      bytes = connection.read_exact(piece.size)
      database.change(rules.no_caller(), (state, _) => {
        commands.add_piece(edit state, page, piece, bytes)
      })
    }
    :query(packet, query) => {
      key = own_packet(caller, packet)
      store.read_state(database.state(), state => queries.run(state, key, query))
    }
    :lookup(lookup) => {
      check_analyst(caller)
      store.read_state(database.state(), state => archive.look_up(state, lookup))
    }
    :fetch(release, document, page) => {
      check_analyst(caller)
      return send_image(edit connection, release, document, page)
    }
  }

  connection.send("{reply}\n")
}

// Sends one piece at a time, so that a large page takes little memory.
fn send_image(edit connection: listener.Connection, release: Int, document: Size, page: Size) {
  (key, header) =
    store.read_state(database.state(), state => archive.find_page(state, release, document, page))
  connection.send("OK {header.image_words()}\n")

  var offset = 0
  while offset < header.size {
    bytes = store.read_state(database.state(), state => state.piece_at(key, offset)) catch e {
      // An ERR line here would be taken for part of the image.
      Log.line("can't read a released page: {e}")
      fail listener.EndReason.aborted
    }

    connection.send(bytes)
    offset += bytes.size
  }
}

fn check_analyst(caller: Caller) {
  if caller is not :analyst { fail Rejection.denied }
}

// A request never names a branch, so a branch can only reach its own packets.
fn own_packet(caller: Caller, name: Name) -> PacketKey {
  :branch(branch) = caller else fail Rejection.denied
  PacketKey { branch, name }
}
