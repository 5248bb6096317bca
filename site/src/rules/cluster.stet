// The servers, the freezes and the booked steps, and what they permit together at any dated hour.
import json { Json }
import ./calendar { Hour, Present, Span }
import ./week { Access, Impact, Week, painted, permits }

// The planner weighs every order of the standbys, so it can't take many.
pub const max_servers = 6

pub type Spare = Int where 0 <= it < max_servers

// The servers that a freeze or a job is for.
pub type Scope = everywhere | only(server_id: Int)

// The claims say this in place of `Scope.has`, so that a slip there can't change them too.
pub spec fn is_for(scope: Scope, server: Server) -> Bool {
  scope == :everywhere or scope == :only(server.id)
}

pub fn Scope.has(self, server: Server) -> Bool {
  claim result == is_for(self, server)

  match self {
    :everywhere => true
    :only(id) => id == server.id
  }
}

pub fn Scope.server_id(self) -> Int? {
  // A form that shows this and saves it again keeps the scope.
  claim if result is some(id) { self == :only(id) } else { self == :everywhere }

  if self is :only(id) { id } else { none }
}

pub data Server { key id: Int, name: Text, team: Text, week: Week }

// Whom to ask about this server's hours.
pub fn Server.owner(self) -> Text {
  if @team.is_empty() { "its team" } else { @team }
}

pub data Freeze { key id: Int, name: Text, scope: Scope, from: Hour, until: Hour }
  where from < until

pub fn Freeze.span(self) -> Span { Span { from: @from, until: @until } }

pub fn Freeze.covers(self, server: Server, hour: Int) -> Bool {
  @scope.has(server) and @from <= hour < @until
}

// A plan can run on past the calendar's last year, and its hours can be shown for 400 years more.
// This is a round number a little short of that, so that a booked step's end can be shown too.
const first_unbookable_hour = 91_000_000

pub type BookedHour = Int where 0 <= it < first_unbookable_hour

// Whether a step with this start can be saved. The claims say this in place of the limit above, so
// that a slip there can't change them too.
pub spec fn can_be_saved(start: Int) -> Bool { 0 <= start < 91_000_000 }

// A job's booking is all the steps that have its id. `work` is what the job needed when it was
// booked, and `is_main` marks the step that its plan kept for last.
pub data BookedStep { job_id: Int, server_id: Int, start: BookedHour, work: Work, is_main: Bool }

pub spec fn end_of(booked: BookedStep) -> Int {
  booked.start + booked.work.hours + booked.work.undo
}

// When its undo time ends.
pub fn BookedStep.until(self) -> Int {
  claim result == end_of(self)

  @start + @work.length()
}

pub fn BookedStep.span(self) -> Span { Span { from: @start, until: @until() } }

// Whether its start has passed, and its undo time hasn't ended.
pub spec fn is_under_way(booked: BookedStep, present: Present) -> Bool {
  booked.start < present.now and present.this_hour < end_of(booked)
}

pub fn BookedStep.is_under_way(self, present: Present) -> Bool {
  claim result == is_under_way(self, present)

  @start < present.now and present.this_hour < @until()
}

pub spec fn takes_copy(booked: BookedStep, hour: Int) -> Bool {
  booked.work.impact == :downtime and booked.start <= hour < end_of(booked)
}

pub fn BookedStep.is_down_at(self, hour: Int) -> Bool {
  claim result == takes_copy(self, hour)

  @work.impact == :downtime and @start <= hour < @until()
}

// The number of copies that these steps have down at this hour.
pub spec fn down_at(booked: [BookedStep], hour: Int) -> Int {
  booked.count(step => takes_copy(step, hour))
}

// The main server is the last of `servers`, and the others are its standbys. `spare` is how many
// of them may be down at once.
pub data Cluster {
  servers: List<Server>,
  spare: Spare,
  freezes: List<Freeze>,
  booked: List<BookedStep> = [],
} where 1 <= servers.size <= max_servers

pub Scope is Json
pub Server is Json
pub Freeze is Json
pub BookedStep is Json
pub Cluster is Json

pub fn Cluster.main(self) -> Size { @servers.size - 1 }

pub fn Cluster.server(self, id: Int) -> Server? { @servers.first_where(server => server.id == id) }

pub spec fn is_frozen(cluster: Cluster, server: Size, hour: Int) -> Bool {
  require server < cluster.servers.size

  any freeze in cluster.freezes {
    is_for(freeze.scope, cluster.servers[server]) and freeze.from <= hour < freeze.until
  }
}

pub spec fn is_booked(cluster: Cluster, server: Size, hour: Int) -> Bool {
  require server < cluster.servers.size

  any booked in cluster.booked {
    booked.server_id == cluster.servers[server].id and booked.start <= hour < end_of(booked)
  }
}

pub spec fn applies_to(freeze: Freeze, cluster: Cluster) -> Bool {
  any server in cluster.servers { is_for(freeze.scope, server) }
}

// A job's cluster keeps every freeze, including those of servers that the job isn't for.
pub fn Cluster.is_under(self, freeze: Freeze) -> Bool {
  claim result == applies_to(freeze, self)

  @servers.any(server => freeze.scope.has(server))
}

// Whether a booked step could hold up this work, by being on one of its servers or taking a copy.
pub spec fn bears_on(booked: BookedStep, cluster: Cluster, work: Work) -> Bool {
  (booked.work.impact == :downtime and work.impact == :downtime)
    or any server in cluster.servers { server.id == booked.server_id }
}

pub fn Cluster.competes_with(self, booked: BookedStep, work: Work) -> Bool {
  claim result == bears_on(booked, self, work)

  (booked.work.impact == :downtime and work.impact == :downtime)
    or @servers.any(server => server.id == booked.server_id)
}

// Whether these are the hours of one of the freezes or of the booked steps.
pub spec fn is_dated(cluster: Cluster, span: Span) -> Bool {
  (any freeze in cluster.freezes { span.from == freeze.from and span.until == freeze.until })
    or any booked in cluster.booked { span.from == booked.start and span.until == end_of(booked) }
}

// All that makes one week differ from another.
pub fn Cluster.dated(self) -> List<Span> {
  claim every span: Span { result.has(span) == is_dated(self, span) }
  claim every booked in @booked {
    any span in result { span.from == booked.start and span.until == end_of(booked) }
  }

  @freezes.map(freeze => freeze.span()) + @booked.map(booked => booked.span())
}

pub spec fn thawed(cluster: Cluster) -> Cluster { Cluster { ..cluster, freezes: [], booked: [] } }

pub fn Cluster.access(self, server: Size, hour: Int) -> Access {
  require server < @servers.size

  // A dated freeze always overrides the weekly pattern, and nothing else does.
  claim if is_frozen(self, server, hour) { result == :untouchable }
  claim if not is_frozen(self, server, hour) { result == painted(@servers[server].week, hour) }

  if @freezes.any(freeze => freeze.covers(@servers[server], hour)) { return :untouchable }
  @servers[server].week.at(hour)
}

// The cluster as a job sees it. A job for one server finds that alone, as if it were the main one.
pub fn Cluster.within(self, scope: Scope) -> Cluster? {
  claim (result is none) == every server in @servers { not is_for(scope, server) }
  claim if result is some(part) {
    part.servers == @servers.filter(server => is_for(scope, server))
      and part.freezes == @freezes
      and part.booked == @booked
      and part.spare == @spare
  }

  servers = @servers.filter(server => scope.has(server))
  if servers.is_empty() { return none }
  Cluster { servers, spare: @spare, freezes: @freezes, booked: @booked }
}

pub type WorkHours = Int where 1 <= it <= 168
pub type UndoHours = Int where 0 <= it <= 168

// What one step takes, on one server.
pub data Work { impact: Impact, hours: WorkHours, undo: UndoHours }
pub Work is Json

// A step holds its server for its undo time too, since nobody knows beforehand if it will fail.
pub fn Work.length(self) -> Int { @hours + @undo }

// As in "2 h of downtime + 1 h to undo".
pub fn Work.label(self) -> Text {
  main = "{@hours} h of {@impact.label.lower_ascii()}"
  if @undo == 0 { "{main}, with no undo" } else { "{main} + {@undo} h to undo" }
}

// The rule for placing a step: it and its undo time lie in one unbroken window, in no freeze, and
// in no hour for which its server is booked.
pub spec fn fits(cluster: Cluster, work: Work, server: Size, start: Int) -> Bool {
  server < cluster.servers.size and every hour in start..start + work.hours + work.undo {
    permits(painted(cluster.servers[server].week, hour), work.impact)
      and not is_frozen(cluster, server, hour)
      and not is_booked(cluster, server, hour)
  }
}

pub fn Cluster.has_room(self, work: Work, server: Size, start: Int) -> Bool {
  claim result == fits(self, work, server, start)

  if server >= @servers.size { return false }
  for hour in start..start + work.length() {
    is_held = @booked.any(it => it.server_id == @servers[server].id and it.span().has(hour))
    if is_held or not permits(@access(server, hour), work.impact) { return false }
  }

  true
}
