// A grounds crew, as the broker knows it.
import ./names { Name }
import ./noise { Machines }

pub data Crew { section: Name, machines: Machines }
