// Says what a look shows of a role, by matching its descriptors with the kernel's table of sockets.
import ./condition { Port, Role }
import ./doubt { Doubt }
import ./look { Look }
import ./survey { Survey }
import ./tcp { Socket }

pub data Goal {
  role: Role,
  port: Port,
  must_be_sure: Bool,  // Overlooking a socket could release a script, and not just hold it up.
}

// A look's descriptors are matched with the tables that were read just before and after them.
pub type Table = previous | latest

// What a search's newest look shows. It's blank until there has been one.
pub type Evidence {
  pub readonly goal: Goal,
  pub readonly looks: Size = 0,  // How many there have been.
  pub readonly sweeps: Int = 0,  // In the newest.
  pub readonly previous: Survey = Survey {},
  pub readonly latest: Survey = Survey {},
  is_in_previous: Bool = false,
  is_in_latest: Bool = false,
  has_unidentified: Bool = false,  // The group has gained a socket that isn't in the latest table.
}
  claim @is_in_previous == @previous.has(@goal.role, @goal.port)
  claim @is_in_latest == @latest.has(@goal.role, @goal.port)
  claim identical(@previous.holders, @latest.holders)
  claim @looks > 0 or @latest.holders.is_empty()

pub fn Evidence.new(goal: Goal) -> Evidence { Evidence { goal } }

// The evidence of the next look, and of a table that was read after it.
pub fn Evidence.next(self, look: Look, take table: Frozen<List<Socket>>) -> Evidence {
  previous = Survey { sockets: @latest.sockets, holders: look.holders }
  latest = Survey { sockets: table, holders: look.holders }
  Evidence {
    goal: @goal,
    looks: @looks + 1,
    sweeps: look.sweeps,
    is_in_previous: previous.shows(@goal.role, @goal.port),
    is_in_latest: latest.shows(@goal.role, @goal.port),
    has_unidentified: latest.has_unidentified(@latest),
    previous,
    latest,
  }
}

pub fn Evidence.shows_role(self) -> Bool { @is_in_latest or @is_in_previous }

pub fn Evidence.shows_role_in(self, table: Table) -> Bool {
  match table {
    :previous => @is_in_previous
    :latest => @is_in_latest
  }
}

// The newer of the surveys that show the role.
pub fn Evidence.sighting(self, trusts_previous: Bool) -> read Survey? {
  if @is_in_latest { return @latest }
  if @is_in_previous and trusts_previous { @previous } else { none }
}

// Whether the table has a socket that could be the group's, though the look didn't show that it is.
pub fn Evidence.has_lead(self) -> Bool {
  not @shows_role() and @latest.anyone_has_or_listens_for(@goal.role, @goal.port)
}

// Whether descriptors came and went unidentified. To the first look, every socket is new.
pub fn Evidence.shows_churn(self, look: Look) -> Bool {
  look.has_lost_one or (@looks > 1 and @has_unidentified)
}

// Why a member may have the role, if anything suggests that. The first look has nothing to be
// compared with, and nothing came or went in one that the members slept through.
pub fn Evidence.suspicion(self, look: Look, has_slept: Bool) -> Doubt? {
  if @shows_role() { return :passing }
  if @looks == 1 { return none }
  if look.has_parcel and @goal.must_be_sure and @latest.anyone_has_now(@goal.role, @goal.port) {
    return :parcel
  }

  if not has_slept and @has_traffic() { :traffic } else { none }
}

fn Evidence.has_traffic(self) -> Bool {
  match @goal.role {
    :listening => false
    :serving => @latest.has_traffic(@previous, @goal.port)
    :connected =>
      @goal.must_be_sure and @has_unidentified and @latest.has_new_call(@previous, @goal.port)
  }
}

// Whether another look could find a socket that this one didn't.
pub fn Evidence.leaves_more_to_find(self, look: Look) -> Bool {
  if @looks > 1 { return look.is_careful or @has_lead() }

  // A socket that the table lacks may have been skipped, and be on this port. So may the successor
  // of one that's being closed.
  look.has_lost_one or @has_unidentified or @latest.has_half_open_call(@goal.port) or @has_lead()
}
