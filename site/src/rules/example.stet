// The cluster that a first visit shows. Its freezes are dated from today, so they're always ahead.
import ./calendar { Hour, Present }
import ./cluster { Freeze, Scope, Work }
import ./week { Access, Block, Slot, Week, week_hours }
import ./workspace { Job, Workspace, unsaved }

type Day = mon | tue | wed | thu | fri | sat | sun

// The first and last days, the hour at which it starts and the one at which it ends.
type Stroke = (Day, Day, Int, Int, Access)

const main_strokes: List<Stroke> = [
  (:mon, :sun, 0, 6, :reduced),
  (:sat, :sun, 6, 8, :reduced),
  (:thu, :thu, 3, 5, :free),
  (:sun, :sun, 2, 6, :free),
]

const recovery_strokes: List<Stroke> = [
  (:mon, :sun, 0, 7, :reduced),
  (:mon, :sun, 20, 24, :reduced),
  (:mon, :fri, 2, 4, :free),
  (:tue, :tue, 1, 5, :free),
  (:fri, :fri, 1, 5, :free),
  (:sat, :sat, 0, 7, :free),
]

const reports_strokes: List<Stroke> = [
  (:mon, :fri, 18, 24, :reduced),
  (:sat, :sun, 8, 24, :reduced),
  (:mon, :mon, 21, 23, :free),
  (:wed, :wed, 20, 24, :free),
  (:sat, :sat, 10, 18, :free),
]

fn paint(edit workspace: Workspace, server_id: Int, strokes: [Stroke]) {
  for (first, last, from, until, access) in strokes {
    block = Block { anchor: Slot(Int(first) * 24 + from), corner: Slot(Int(last) * 24 + until - 1) }
    workspace.paint(server_id, block, access)
  }
}

fn job(name: Str, scope: Scope, work: Work) -> Job { Job { id: unsaved, name, scope, work } }

fn freeze(name: Str, scope: Scope, from: Int, days: Int) -> Freeze {
  Freeze { id: unsaved, name, scope, from: Hour(from), until: Hour(from + days * 24) }
}

pub fn workspace(present: Present) -> Workspace {
  var example = Workspace()
  (main, recovery, reports) = (1, 2, 3)
  example.rename_server(main, "orders-main", "Checkout")
  example.add_standby("orders-dr", "Platform", Week.filled(:untouchable))
  example.add_standby("orders-reports", "Analytics", Week.filled(:untouchable))
  paint(edit example, main, main_strokes)
  paint(edit example, recovery, recovery_strokes)
  paint(edit example, reports, reports_strokes)

  example.save_job(job("Reindex orders", :only(main), Work {
    impact: :slowdown,
    hours: 6,
    undo: 1,
  }))

  example.save_job(job("Swap disks", :only(recovery), Work {
    impact: :downtime,
    hours: 4,
    undo: 2,
  }))

  example.save_job(job("Repartition", :only(reports), Work {
    impact: :downtime,
    hours: 7,
    undo: 2,
  }))

  example.save_job(job("Major upgrade", :everywhere, Work { impact: :downtime, hours: 4, undo: 2 }))

  monday = present.now - present.now % week_hours
  example.save_freeze(freeze("Product launch", :everywhere, monday + 18 * 24, 3))
  example.save_freeze(freeze("Audit", :only(reports), monday + 29 * 24, 3))
  example
}
