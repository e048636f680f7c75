// How lines are read, and which of them close the connection.
import server/scenarios { close, write_bytes }
import ./fixtures { with_example_cemetery, with_small_cemetery }
import ./helpers { is_closed, send, sign_in_office }

with scenarios

test "a line that isn't a command, or is too long, closes the connection" {
  with_small_cemetery(() => {
    for (line, reason) in [
      ("SING", "command"),
      ("crews", "command"),
      ("", "command"),
      ("CREWS".pad_end(2_049)[..], "long"),
      ("x".repeat(3_000)[..], "long"),
    ] {
      reply = write_bytes("office", "{line}\nPUBLISH\n", 1s)
      expect reply.bytes() == "ERR {reason}\n"
      expect reply.is_closed()
      close("office")
      sign_in_office()
    }
  })
}

test "an office's command with the wrong number of words is refused, and the connection stays" {
  with_example_cemetery(() => {
    for line in ["SERVICES lee", "CREWS all", "END", "REMOVE a b"] {
      expect send("office", line) == "ERR syntax\n"
    }

    expect not is_closed("office")
  })
}

test "a line may end in a carriage return, or be padded to 2,048 bytes" {
  with_example_cemetery(() => {
    expect send("office", "CREWS\r") == "OK 0\n"
    expect send("office", "CREWS".pad_end(2_048)) == "OK 0\n"
  })
}
