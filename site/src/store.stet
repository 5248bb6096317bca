// The workspace, which is saved in the browser, and the time.
import storage
import ./rules/calendar
import ./rules/example
import ./rules/workspace { Workspace }

// The next whole hour, which is the soonest that anything can start.
pub var now = calendar.hour_from(Clock.now())

task keep_time {
  loop {
    await sleep(1m)
    @now = calendar.hour_from(Clock.now())
  }
}

live slot = storage.slot("workspace", example.workspace(@now))

pub live current = @slot.value
pub live servers = @current.cluster.servers

pub fn change(make_change: fn(edit Workspace)) {
  @slot.read_again()
  var next = copy @current
  make_change(edit next)
  @slot.set(next)
}
