import ./condition { Role }
import ./group { Group }
import ./kernel { Status }
import ./reading { Reading }

// Why the members may have more sockets than a survey shows.
pub type Doubt =
  | incomplete
  | stray(Status)
  | parcel  // Descriptors are on their way to a member, and /proc doesn't say which.
  | traffic
  | hurried
  | passing  // A look has shown the role.

pub fn Doubt.answer(self, group: Group, role: Role) -> Reading {
  match self {
    :incomplete => group.unsure()
    :stray(stray) => group.unsure_of(stray)
    :parcel => {
      kind = if role is :listening { "listener" } else { "connection" }
      reading.missing("a {kind} may have been sent to a member that has yet to receive it")
    }
    :traffic => reading.missing("connections were coming and going too fast to count")
    :passing => reading.missing("a member had a socket on it for part of the sample")
    :hurried =>
      reading.missing("a member is running, and its sockets have yet to be read often enough")
  }
}
