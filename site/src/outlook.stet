// What follows from the workspace: the patch's waits, the stuck jobs, the bookings and the advice.
import ./rules/advice { Offer, Outcome }
import ./rules/forecast { Distant, Forecast }
import ./rules/schedule { Booking }
import ./store

pub live arrivals = forecast.period(store.current.cluster, store.present)
pub live patch_forecast = Forecast.of(store.current.cluster, store.current.patch, @arrivals)
pub live stuck_jobs = advice.stuck_jobs(store.current)
pub live distant = Distant.of(store.current.cluster, store.current.patch, @arrivals)

pub live bookings = schedule.bookings(store.current, store.present)
pub live clashing = @bookings.filter(booking => not booking.clashes.is_empty())

pub fn booking_of(job_id: Int) -> Booking? { @bookings.first_where(it => it.job.id == job_id) }

// The best hours to ask for, which are none while they're still being weighed.
pub var offers: List<Offer>? = none
pub var percent_weighed = 0

// How long the search has been working. It's a port because a test's own clock stands still while
// the page works.
pub port Stopwatch {
  micros() -> Int
}

pub data RealStopwatch {}

pub RealStopwatch is Stopwatch {
  fn micros(self) -> Int { Clock.monotonic_micros() }
}

const micros_between_pauses = 40_000

// A large cluster has hundreds of hours to try, so this stops now and then to let the page respond.
task weigh_hours {
  restart on store.current, @arrivals

  @offers = none
  (workspace, period) = (copy store.current, copy @arrivals)
  asks = advice.worth_trying(workspace)
  var weighed = List<Offer>(), last_pause = Stopwatch.micros()
  for ask in asks {
    if Stopwatch.micros() - last_pause > micros_between_pauses {
      @percent_weighed = weighed.size * 100 / asks.size
      await sleep(1ms)
      last_pause = Stopwatch.micros()
    }

    weighed.push(advice.weigh(workspace, ask, period))
  }

  @offers = advice.best_offers(Outcome.of(workspace, period), weighed)
}
