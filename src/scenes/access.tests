// Signing in, and who may give which command.
import server/scenarios { close, stored_rows, write_bytes }
import ./fixtures { with_small_cemetery }
import ./helpers { hours, send, sign_in }

with scenarios

test "a client that doesn't begin with a token of its own kind is disconnected" {
  with_small_cemetery(() => {
    for line in [
      "CREW guess",
      "CREW token-for-testing-office",
      "OFFICE token-for-testing-ann",
      "",
    ] {
      reply = write_bytes("stranger", "{line}\nAT rose 90\n", 1s)
      expect reply.bytes() == "ERR token\n"
      expect reply.is_closed()
      close("stranger")
    }

    expect stored_rows("crews").is_empty()
  })
}

test "a crew can't publish a service, and the office can't speak for a crew" {
  with_small_cemetery(() => {
    expect sign_in("ann") == "OK\nGONE\n"
    expect send("ann", "PUBLISH lee rose/12 {hours("10:00", "11:00")} 50") == "ERR command\n"
    expect send("office", "AT rose 90") == "ERR command\n"
    expect stored_rows("bookings").is_empty() and stored_rows("crews").is_empty()
  })
}
