// How lines are read, and which of them close the connection.
import server/scenarios { close, write_bytes }
import ./fixtures { with_small_cemetery }
import ./helpers { sign_in_office }

with scenarios

test "a line that isn't a command, or is too long, closes the connection" {
  with_small_cemetery(() => {
    for (line, reason) in [("SING", "command"), ("x".repeat(3_000)[..], "long")] {
      reply = write_bytes("office", "{line}\nPUBLISH\n", 1s)
      expect reply.bytes() == "ERR {reason}\n"
      expect reply.is_closed()
      close("office")
      sign_in_office()
    }
  })
}
