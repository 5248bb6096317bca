// What the chart and the plan are about: the patch or one of the jobs, and one hour of arrival.
import ./outlook
import ./rules/forecast { Distant, Forecast, shown_arrival }
import ./rules/itinerary { Itinerary }
import ./rules/plan { Planner }
import ./store

var job_id: Int? = none
var chosen_arrival: Int? = none

// It's none for the patch, which is also what's left when the chosen job has been removed.
pub live job = store.current.jobs.first_where(it => it.id == @job_id)
pub live name = @job?.name else "Urgent patch"
pub live work = @job?.work else store.current.patch

pub live cluster = if @job is some(job) {
  store.current.cluster_for_planning(job, store.present)
} else {
  store.current.cluster
}

pub live forecast = if @job is none {
  outlook.patch_forecast
} else {
  Forecast.of(@cluster, @work, outlook.arrivals)
}

pub live distant = Distant.of(@cluster, @work, outlook.arrivals)

// The booked steps that could hold it up. Of a job's own, that's those that are under way.
pub live booked = @cluster.booked.filter(step => @cluster.competes_with(step, @work))

pub live arrival = shown_arrival(
  @chosen_arrival,
  outlook.arrivals,
  @forecast?.worst_arrival() else store.present.now,
)

live planner = Planner.of(@cluster, @work)
pub live itinerary = @planner.map(planner => Itinerary.of(planner, @arrival))

pub fn show_job(id: Int?) { (@job_id, @chosen_arrival) = (id, none) }

pub fn show_arrival(hour: Int?) { @chosen_arrival = hour }
