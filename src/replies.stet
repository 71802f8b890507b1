// Requests for the terminal's status, and its replies. A terminal replies once it has drawn all
// that was sent before the request.

pub const status_request = "\x1b[5n"
pub const status_reply = "\x1b[0n"

// Finds the replies among the keys that the terminal sends. `tail` is the end of the input so far,
// which may be the start of a reply.
pub type ReplyFinder { tail: List<u8> = [] }

pub fn ReplyFinder.new() -> ReplyFinder { ReplyFinder {} }

// Returns the number of replies that end in this piece of the input.
pub fn ReplyFinder.count_in(edit self, input: [u8]) -> Size {
  var count = 0
  for byte in input {
    @tail.push(byte)
    if @tail.ends_with(status_reply) { count += 1 }
  }

  @tail = copy @tail.last_items(status_reply.size - 1)
  count
}

// Matches replies to requests. They're all alike, so a request is known to have been reached only
// once there are too many replies for those ahead of it. `awaited` is its number, counting from 1.
pub type Requests { sent: Size = 0, answered: Size = 0, awaited: Size = 0 }

pub fn Requests.new() -> Requests { Requests {} }

pub fn Requests.await_next(edit self) { @awaited = @sent + 1 }

pub fn Requests.count_request(edit self) { @sent += 1 }

// Any more than were asked for are left over from another program.
pub fn Requests.count_replies(edit self, replies: Size) {
  @answered = min(@answered + replies, @sent)
}

pub fn Requests.is_waiting(self) -> Bool { @answered < @awaited }
