// Stands between the test machine and the built server, so that a script can spoil their replies.
import net
import settings
import tasks

// Runs `work`, which is given the proxy's port. `answer` returns the bytes to send for a request,
// after which the connection is closed.
pub fn with_proxy<E>(answer: concurrent fn(Str) -> List<u8>, work: fn(net.Port) fails E) {
  port = net.Port.of(server_port().number() + 1) else panic("the next port is free")
  listener = net.listen("127.0.0.1", port)
  tasks.cancel_when(
    () => work(port),
    () => {
      while listener.next_client() is :ok(client) {
        client.add(answer(read_request(client))) catch _ {}  // The machine may have been killed.
      }
    },
  )
}

fn read_request(client: net.Conn) -> Text {
  var request = List<u8>()
  while not request.ends_with("\r\n\r\n") { request.append(client.next() else break) }
  request.utf8_lossy()
}

pub fn server_port() -> net.Port { settings.port("PORT") else panic("PORT isn't set") }

// Returns the server's whole reply, with its headers.
pub fn forward(request: Str) -> List<u8> {
  exchange(request) catch e { panic("the server didn't answer: {e}") }
}

fn exchange(request: Str) -> List<u8> {
  server = net.connect("127.0.0.1", server_port())
  server.add(request.replace("\r\n\r\n", "\r\nconnection: close\r\n\r\n"))
  var reply = List<u8>()
  while server.next() is some(bytes) { reply.append(bytes) }
  reply
}

// Returns the request with this `limit`, in place of any that it had.
pub fn with_limit(request: Str, limit: Int) -> Text {
  target = request.words().get(1) else panic("a request has a target")
  parts = target.split('&').filter(part => not part.starts_with("limit="))
  request.replace(target, "{parts.join("&")}&limit={limit}")
}

// Returns a reply whose body ends when the connection does.
pub fn reply(status: Int, body: [u8]) -> List<u8> {
  concat(["HTTP/1.1 {status} Whatever\r\nconnection: close\r\n\r\n", body])
}
