// Which crews have a signed-in connection. This isn't saved, so after a restart none has.
import net
import tasks
import ./names { Name }

pub locked port Presence = Connections { add, remove, crews }

pub type Connections { crew_by_id: Map<Int, Name> = Map(), last_id: Int = 0 }

pub fn Connections.new() -> Connections { Connections {} }

fn Connections.add(edit self, crew: Name) -> Int {
  @last_id += 1
  @crew_by_id[@last_id] = crew
  @last_id
}

fn Connections.remove(edit self, id: Int) { @crew_by_id.swap_remove(id) }

fn Connections.crews(self) -> Set<Name> { Set.of(@crew_by_id.values()) }

// However a connection's task ends, even in a panic, this is dropped.
unique type Entry { id: Int } cleanup Presence.remove(id)

// Runs `serve`, and counts the crew as connected until that ends or the crew closes the socket.
pub fn track<E>(socket: net.ConnId, crew: Name, serve: fn() fails E) {
  entry = Entry { id: Presence.add(crew) }

  // `serve` wouldn't notice a close while it waits for a save.
  tasks.cancel_when(serve, () => {
    if Net.wait_for_close(socket) is :closed { Presence.remove(entry.id) }
    _ = tasks.sleep(forever)  // Ending here would cancel commands that the crew has already sent.
  })
}
