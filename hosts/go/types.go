package fleet

// #include "library.h"
import "C"

import (
	"errors"
	"time"
)

// MachineSize is a kind of machine that the Sizer may order.
type MachineSize struct {
	Name          string
	JobsPerHour   float64       // A first guess at one busy worker's speed, above 0 and up to 1e12. Measurements replace it.
	PricePerHour  int64         // In any unit, as long as all sizes use the same one.
	BootTime      time.Duration // The usual time from ordering a machine until it takes jobs.
	BillingPeriod time.Duration // A period that has begun is paid for in full.
	Limit         int           // The most machines of this size that the fleet may have, in any state. 0 means no limit.
}

// Policy is what the owner decides. It has no defaults.
type Policy struct {
	Name            string // Begins the ID of each machine that's ordered.
	Sizes           []MachineSize
	MinWorkers      int
	MaxWorkers      int
	ClearWithin     time.Duration // How soon a backlog should be gone.
	MeasureOver     time.Duration // The time over which arrivals and speeds are averaged.
	StaleAfter      time.Duration // A report that's older than this is stale.
	LostAfter       time.Duration // A worker that's silent, or late from booting, for longer is lost.
	StopTime        time.Duration // The time it takes to drain an idle worker and stop it.
	RetireWindow    time.Duration // The most paid time to give up by retiring a surplus worker.
	HeadroomPercent int           // A margin on the backlog when growing, and on arrivals when shrinking.
	RetryAfter      time.Duration // How long a size is paused when an order first fails. 0 means no pauses.
}

// State is what a worker is doing.
type State string

const (
	Booting  State = "booting"
	Idle     State = "idle"
	Busy     State = "busy"
	Draining State = "draining" // It takes no new jobs, but still has one.
	Drained  State = "drained"  // It has no job, and will take no more.
)

var states = map[State]C.fleet_State{
	Booting:  C.fleet_State_booting,
	Idle:     C.fleet_State_idle,
	Busy:     C.fleet_State_busy,
	Draining: C.fleet_State_draining,
	Drained:  C.fleet_State_drained,
}

// WorkerReport is one worker's heartbeat.
type WorkerReport struct {
	At       time.Time // When this was true, by the controller's clock.
	State    State
	Finished int64 // All the jobs that this worker has finished. It may start again from 0.
}

// QueueReport is one measurement of the queue.
type QueueReport struct {
	At       time.Time // When this was true, by the controller's clock.
	Depth    int64     // The jobs that are waiting for a worker.
	Finished int64     // All the jobs that the fleet has finished. It may start again from 0.
}

// Hold is why no surplus can be retired. A report that never came counts as stale.
// A boot alone doesn't keep a stuck machine, so a plan with WorkerBooting may drain one.
type Hold string

const (
	NoHold            Hold = ""
	QueueStale        Hold = "queue stale"
	QueueHistoryShort Hold = "queue history short"
	WorkerBooting     Hold = "worker booting"
	WorkerStale       Hold = "worker stale"
)

var holds = map[C.fleet_Hold]Hold{
	C.fleet_Hold_queue_stale:         QueueStale,
	C.fleet_Hold_queue_history_short: QueueHistoryShort,
	C.fleet_Hold_worker_booting:      WorkerBooting,
	C.fleet_Hold_worker_stale:        WorkerStale,
}

// Order asks for one machine. Its ID also suits the cloud's idempotency key.
type Order struct {
	ID   string
	Size string
}

// PausedSize is a size that isn't being ordered, because an order for it failed.
type PausedSize struct {
	Size  string
	Until time.Time // It can be ordered again from this moment on.
}

// Plan is what the controller should do now, and the estimates behind it.
type Plan struct {
	Launch     []Order  // Each is named once, and is in the fleet from now until it's removed.
	Drain      []string // These should finish their jobs and take no more. Each is named once.
	DrainAgain []string // An earlier plan drained these, and their reports don't show it yet.
	Stop       []string // These have drained. Stop them, and then call Remove.
	Lost       []string // These have been silent or booting for too long. Look into them.
	Stalled    []string // These aren't lost, but have been at one job, or taken none, for too long. Look into them.
	Requested  int      // The workers that are in service, booting or not, once this plan is carried out.
	Hold       Hold

	Paused     []PausedSize // In the order of Policy.Sizes.
	WantsASize bool         // A shortage is left that would have been ordered for, if any size had been open.

	NeededJobs      float64   // The backlog and its headroom, plus the jobs expected within ClearWithin.
	CapacityJobs    float64   // What the requested workers can finish within ClearWithin.
	JobsPerHour     []float64 // The measured speed of one busy worker, for each of Policy.Sizes.
	ArrivalsPerHour float64   // The rate at which jobs are expected to keep coming. 0 if unknown.
}

// Problem is why the library refused a call. A refused call changes nothing.
type Problem uint8

// These are the problems that a running controller may want to tell apart.
const (
	ErrUnknownSize   Problem = C.fleet_Problem_unknown_size
	ErrKnownWorker   Problem = C.fleet_Problem_known_worker
	ErrUnknownWorker Problem = C.fleet_Problem_unknown_worker
	ErrNegativeCount Problem = C.fleet_Problem_negative_count
	ErrFromTheFuture Problem = C.fleet_Problem_from_the_future
	ErrNotAwaited    Problem = C.fleet_Problem_not_awaited
)

func (p Problem) Error() string {
	var message C.fleet_Str
	if C.fleet_try_Problem_describe(nil, C.fleet_Problem(p), &message) != C.fleet_RETURNED {
		return "fleet: unknown problem"
	}
	return "fleet: " + C.GoStringN(message.data, C.int(message.size))
}

var (
	// ErrInvalidArgument is for an unset or far-off time, an unknown State, or text that isn't UTF-8.
	ErrInvalidArgument = errors.New("fleet: invalid argument")
	// ErrClosed follows Close, or a call that ran out of memory. Make a new Sizer, and adopt the fleet.
	ErrClosed = errors.New("fleet: the sizer is closed")
)
