// The worst wait and the jobs that never fit, with what stands in their way.
import ../outlook
import ../presses
import ../rules/calendar { length_text }
import ../rules/cluster { Cluster, Work }
import ../rules/forecast { Forecast, year_weeks }
import ../rules/request { shortfall }
import ../store { time_text }
import ./best_hour { paint_in }
import ./warnings { Warning, clash_warning, only_copy_warning, patch_distant_warning }
import ./work_forms { PatchForm }

pub view WorstWait() {
  var is_editing = false

  <section id="worst-wait" class="panel verdict" aria-labelledby="worst-title">
    <h2 id="worst-title">"Worst wait for an urgent patch"</h2>
    if outlook.patch_forecast is some(forecast) {
      <p class="answer" role="status" class.is-bad={forecast.worst() > store.current.target}>
        "{length_text(forecast.worst())} "
        <small>"if it arrives {time_text(forecast.worst_arrival())}"</small>
      </p>
      <Figures forecast={forecast}/>
      <Warning text={only_copy_warning(store.current.patch)}/>
      <Warning text={patch_distant_warning()}/>
    } else {
      <p class="answer is-bad" role="status">"It never fits"</p>
      <Obstacles name="the patch" cluster={store.current.cluster} work={store.current.patch}/>
    }
    <Warning text={clash_warning()}/>
    <footer>
      <p class="muted">"Each server needs {store.current.patch.label()}."</p>
      <button class="small" on.click={@is_editing = true}>"Change the patch"</button>
    </footer>
    if @is_editing { <PatchForm on.close={@is_editing = false}/> }
  </section>
}

view Figures(forecast: Forecast) {
  <dl>
    <div>
      <dt>
        "Worst with no freezes{if outlook.bookings.is_empty() { "" } else { " or bookings" }}"
      </dt>
      <dd>{length_text(forecast.usual_worst)}</dd>
    </div>
    <div><dt>"Average"</dt><dd>{length_text(forecast.average())}</dd></div>
    <div>
      <dt>"Done within {length_text(store.current.target)}"</dt>
      <dd>"{forecast.percent_within(store.current.target)}%"</dd>
    </div>
  </dl>
  <p class="muted coverage">
    "The average and the share cover the arrivals of the next {year_weeks} weeks."
  </p>
}

pub view StuckJobs() {
  <section id="stuck-jobs" class="panel verdict" aria-labelledby="stuck-title">
    <h2 id="stuck-title">"Jobs that never fit"</h2>
    if store.current.jobs.is_empty() {
      <p class="answer">"None yet"</p>
      <p class="muted">"Add a long job below, to see if any window can hold it."</p>
    } else if outlook.stuck_jobs.is_empty() {
      <p class="answer">"None"</p>
      <p class="muted">"Every job has a window that holds it and its undo time."</p>
    } else {
      <p class="answer is-bad">
        "{outlook.stuck_jobs.size} " <small>"of {store.current.jobs.size}"</small>
      </p>
      <div class="stuck-list">
        for job in outlook.stuck_jobs {
          <div class="stuck">
            <h3>
              "{job.name} " <small class="muted">"needs {job.work.length()} h at a stretch"</small>
            </h3>
            <Obstacles
              name={job.name}
              cluster={store.current.cluster_narrowed_to(job)}
              work={job.work}
            />
          </div>
        }
      </div>
    }
  </section>
}

// Says why some work never fits, and offers the fewest hours that would mend that.
view Obstacles(name: Str, cluster: Cluster, work: Work) {
  <ul>
    if work.impact == :downtime and cluster.spare == 0 {
      <li><span>"The cluster can't spare any copy, so none may go down."</span></li>
    }
    for server in cluster.servers {
      missing = shortfall(server, work) else continue
      <li>
        <span>
          "{server.name} is {missing.hours.size} h short. "
          <span class="ask">"Ask {server.owner()} for {missing.hours_text()}."</span>
        </span>
        <button
          class="small"
          aria-label="Paint in the hours for {name} on {server.name}"
          on.click={if presses.is_meant(event) { paint_in(missing, server) }}
        >
          "Paint in"
        </button>
      </li>
    }
  </ul>
}
