// Signing in, and the limit on each instrument's connections.
import net
import tasks
import server/scenarios { close, power_loss, set_disk_fault, start, wait, write_bytes }
import ./helpers { instrument_tokens, log_in, read_until_closed, send, submit, with_server }

with scenarios

// Restarts the server with nobody signed in, and with a second token for icp, the spare's.
fn give_icp_spare_token() {
  power_loss()
  start(["{instrument_tokens},icp:token-that-belongs-to-spare"])
}

// Expects a LOGIN on a new connection to be refused, and the line after it not to be run.
fn expect_no_room(client: Str) {
  reply = write_bytes("one too many", "LOGIN token-that-belongs-to-{client}\nNEXT\n", 1s)
  expect reply.bytes() == "ERR down\n"
  expect reply.is_closed()
  close("one too many")
}

type Client = lab | icp | spare | xrf
type Ending = close | reset | unknown_command | long_line | unfinished_line
type Visit = arrive(Client) | leave(which: u8, ending: Ending)
type Visits = List<Visit> where it.size <= 30

// Returns the connection, unless the server has no room for it.
fn try_to_log_in(client: Client) -> net.Conn? {
  :ok(socket) = Net.connect("127.0.0.1", scenarios.port) else panic("it's listening")
  expect Net.write(socket, "LOGIN token-that-belongs-to-{client.name}\n") is :sent
  var reply = List<u8>()
  while not reply.ends_with("\n") { expect Net.read(socket, edit reply, 100) is :ok(_) }
  if reply == "OK\n" { return socket }
  expect reply == "ERR down\n"
  none
}

fn end_connection(take socket: net.Conn, ending: Ending) {
  last_input: Text = match ending {
    :close => return
    :reset => return Net.reset_on_close(socket)
    :unknown_command => "EHLO\n"
    :long_line => "x".repeat(2_000)
    :unfinished_line => "NEXT"
  }

  expect Net.write(socket, last_input) is :sent
  _ = read_until_closed(socket)
}

test "nothing is run for a client whose first line isn't a valid LOGIN" {
  with_server(() => {
    for line in ["LOGIN wrong", "LOGIN", "LOGIN icp", "SAMPLE S-1", ""] {
      reply = write_bytes("stranger {line}", "{line}\nSUBMIT S-1 10 1\n", 1s)
      expect reply.bytes() == "ERR denied\n"
      expect reply.is_closed()
    }

    expect send("lab", "SAMPLE S-1") == "ERR missing"
  })
}

test "an instrument may have 16 connections over all of its tokens, and the lab any number" {
  with_server(() => {
    give_icp_spare_token()
    for i in 0..16 {
      log_in("icp-{i}", if i < 8 { "icp" } else { "spare" })
    }

    for client in ["icp", "spare"] { expect_no_room(client) }
    for i in 0..16 { expect send("icp-{i}", "NEXT") == "OK idle" }
    log_in("xrf-0", "xrf")
    for i in 0..40 { log_in("lab-{i}", "lab") }

    close("icp-0")
    expect send("icp-1", "EHLO") == "ERR unknown"
    wait(3s)
    for i in 16..18 { log_in("icp-{i}", "icp") }
    expect_no_room("icp")
  })
}

test "a LOGIN is refused exactly when its instrument has 16 connections that haven't ended" (
  visits: Visits,
) {
  set_time_limit(120s)
  with_server(() => {
    give_icp_spare_token()
    var open = List<(Client, net.Conn)>()
    for visit in List.filled(15, Visit.arrive(:icp))
        + List.filled(15, Visit.arrive(:xrf))
        + visits {
      match visit {
        :arrive(client) => {
          owner: Client = if client is :spare { :icp } else { client }
          has_room = owner is :lab or open.count(it => it.0 == owner) < 16
          admitted = try_to_log_in(client)
          expect (admitted is not none) == has_room
          if take admitted is some(socket) { open.push((owner, socket)) }
        }
        :leave(which, ending) => {
          (_, socket) = open.remove(which % open.size)
          end_connection(socket, ending)
          wait(1s)
        }
      }
    }
  })
}

test "a connection frees its place when a full disk or an hour's silence ends it" {
  with_server(() => {
    submit("A", 30)
    for i in 1..16 { log_in("icp-{i}", "icp") }
    expect_no_room("icp")
    set_disk_fault(:full)
    expect send("icp", "NEXT") == "ERR down"
    set_disk_fault(:ok)
    log_in("icp-16", "icp")

    wait(61m)
    for i in 0..16 { log_in("later-{i}", "icp") }
    expect_no_room("icp")
  })
}

test "of three LOGINs that arrive at once for an instrument's last place, one gets it" {
  with_server(() => {
    for i in 1..15 { log_in("icp-{i}", "icp") }
    replies = simulate(
      only: [],
      () => tasks.map_index(3, i => send("rival-{i}", "LOGIN token-that-belongs-to-icp")),
    )
    expect replies.sorted() == ["ERR down", "ERR down", "OK"]
  })
}
