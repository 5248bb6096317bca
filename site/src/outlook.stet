// What follows from the workspace: the patch's waits, and the jobs that never fit.
import ./rules/advice
import ./rules/forecast { Forecast }
import ./store

pub live arrivals = forecast.period(store.current.cluster, store.now)
pub live patch_forecast = Forecast.of(store.current.cluster, store.current.patch, @arrivals)
pub live stuck_jobs = advice.stuck_jobs(store.current)
