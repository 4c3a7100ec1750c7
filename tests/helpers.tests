import ../fleet { Sizer }
import ../sizing/samples { start }
import ../sizing/worker { State, WorkerReport }

pub fn tell(edit sizer: Sizer, now: Moment, id: Str, state: State, finished: Int = 0) {
  sizer.report_worker(now, id, WorkerReport { at: now, state, finished })
}

// Adopts a small worker that was launched at `start`, and reports its state.
pub fn join(edit sizer: Sizer, now: Moment, id: Str, state: State) {
  sizer.adopt(now, id, "small", start)
  tell(edit sizer, now, id, state)
}
