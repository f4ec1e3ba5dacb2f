// A caller who reads only when a test tells it to. The server has to wait for one whose answer is
// larger than the network's buffers.
import net
import tasks
import server/scenarios { wait }
import ./requests { about, hello, token_of }
import ./scenes { is_welcome }

// `received` is all that it has read since its welcome.
pub data Reader { name: Text, socket: net.ConnId, received: List<u8> = [] }

// Signs that caller in on a new connection, sends these requests, and returns at once.
pub fn Reader.new(name: Str, requests: [Text] = []) -> Reader {
  :ok(socket) = Net.connect("127.0.0.1", 8090) else panic("the server isn't listening")
  expect Net.write(socket, "{hello(token_of(name))}\n") is :sent
  var welcome = List<u8>()
  expect Net.read(socket, edit welcome, 100) is :ok(_) and is_welcome(welcome.utf8_lossy())
  for request in requests { expect Net.write(socket, "{request}\n") is :sent }
  Reader { name, socket: socket.into_id() }
}

// The same, but lets the server get as far as it can. By default it asks for the thread that
// `post_large_thread` makes.
pub fn stall(name: Str, requests: [Text] = [about("thread", "blog/1")]) -> Reader {
  reader = Reader(name, requests)
  wait(10ms)
  reader
}

// Reads at most that many bytes, and doesn't wait for any.
pub fn Reader.read_some(edit self, most: Size) { _ = Net.read_some(@socket, edit @received, most) }

// Reads just enough to tell whether a thread has begun.
pub fn Reader.look(edit self) { @read_some(100 - @received.size) }

pub fn Reader.has_turn(self) -> Bool { @received.contains(`{"type":"thread",`) }

// Reads until nothing more comes, and returns all that has arrived.
pub fn Reader.read_rest(edit self) -> Text {
  while tasks.limit_waits(1s, () => Net.read(@socket, edit @received, 1 << 20)) is :ok(_) {}
  @received.utf8_lossy()
}

pub fn Reader.hang_up(self) { Net.close(@socket) }
