// Package fleet decides when to add or retire workers. The caller keeps the clock, and makes the
// cloud requests.
package fleet

// #cgo LDFLAGS: ${SRCDIR}/lib/libfleet.a -lm
// #include <stdlib.h>
// #include "library.h"
//
// // These are in C's memory, because the library keeps pointers to its heap.
// typedef struct { fleet_Heap heap; fleet_Sizer sizer; } session;
import "C"

import (
	_ "embed"
	"fmt"
	"runtime"
	"sync"
	"time"
	"unsafe"
)

// Go's build cache only notices a new build of the archive if it's embedded. The linker drops this.
//
//go:embed lib/libfleet.a
var _ string

// Sizer remembers one fleet's workers and measurements. Any number of goroutines may call it.
type Sizer struct {
	mutex   sync.Mutex
	session *C.session // It's nil once the Sizer is closed.
}

// New returns a Sizer with no workers. Close it when you're done.
func New(policy Policy) (*Sizer, error) {
	var args arguments
	cPolicy := args.policy(policy)
	s := &Sizer{session: (*C.session)(C.calloc(1, C.sizeof_session))}
	var result C.fleet_SizerOrProblem
	err := s.call(&args, func(c *C.session) C.fleet_TryStatus {
		return C.fleet_try_Sizer_new(&c.heap, cPolicy, &result)
	})
	if err == nil && result.kind != C.fleet_SizerOrProblem_ok {
		err = Problem(result.anon0[0])
	}
	if err != nil {
		s.Close()
		return nil, err
	}
	s.session.sizer = *(*C.fleet_Sizer)(unsafe.Pointer(&result.anon0))
	return s, nil
}

// Adopt adds a machine that this Sizer didn't order. After a restart, adopt them all before Decide.
func (s *Sizer) Adopt(now time.Time, id, size string, launchedAt time.Time) error {
	var args arguments
	cNow, cID, cSize, cLaunchedAt := args.moment(now), args.str(id), args.str(size), args.moment(launchedAt)
	return s.update(&args, func(c *C.session, result *C.fleet_NothingOrProblem) C.fleet_TryStatus {
		return C.fleet_try_Sizer_adopt(&c.heap, &c.sizer, cNow, cID, cSize, cLaunchedAt, result)
	})
}

// Remove forgets a machine that has been stopped or has died. That's never a failed order.
func (s *Sizer) Remove(id string) error {
	var args arguments
	cID := args.str(id)
	return s.update(&args, func(c *C.session, result *C.fleet_NothingOrProblem) C.fleet_TryStatus {
		return C.fleet_try_Sizer_remove(&c.heap, &c.sizer, cID, result)
	})
}

// ReportRefusal forgets a machine that the cloud has refused to supply, and pauses its size. It
// returns ErrNotAwaited for one that was adopted, or has ever reported any state but Booting.
func (s *Sizer) ReportRefusal(now time.Time, id string) error {
	var args arguments
	cNow, cID := args.moment(now), args.str(id)
	return s.update(&args, func(c *C.session, result *C.fleet_NothingOrProblem) C.fleet_TryStatus {
		return C.fleet_try_Sizer_report_refusal(&c.heap, &c.sizer, cNow, cID, result)
	})
}

// ReportWorker records a worker's state. A report that's older than the last is ignored.
func (s *Sizer) ReportWorker(now time.Time, id string, report WorkerReport) error {
	var args arguments
	cNow, cID := args.moment(now), args.str(id)
	cReport := C.fleet_WorkerReport{
		at:       args.moment(report.At),
		state:    args.state(report.State),
		finished: C.int64_t(report.Finished),
	}
	return s.update(&args, func(c *C.session, result *C.fleet_NothingOrProblem) C.fleet_TryStatus {
		return C.fleet_try_Sizer_report_worker(&c.heap, &c.sizer, cNow, cID, &cReport, result)
	})
}

// ReportQueue records the state of the queue. A report that's older than the last is ignored.
func (s *Sizer) ReportQueue(now time.Time, report QueueReport) error {
	var args arguments
	cNow := args.moment(now)
	cReport := C.fleet_QueueReport{
		at:       args.moment(report.At),
		depth:    C.int64_t(report.Depth),
		finished: C.int64_t(report.Finished),
	}
	return s.update(&args, func(c *C.session, result *C.fleet_NothingOrProblem) C.fleet_TryStatus {
		return C.fleet_try_Sizer_report_queue(&c.heap, &c.sizer, cNow, &cReport, result)
	})
}

// Decide returns what to do now, and remembers it as requested.
func (s *Sizer) Decide(now time.Time) (Plan, error) {
	var args arguments
	cNow := args.moment(now)
	var plan Plan
	err := s.call(&args, func(c *C.session) C.fleet_TryStatus {
		var result C.fleet_Plan
		if status := C.fleet_try_Sizer_decide(&c.heap, &c.sizer, cNow, &result); status != C.fleet_RETURNED {
			return status
		}
		plan = goPlan(&result)
		return C.fleet_try_drop_Plan(&c.heap, &result)
	})
	return plan, err
}

// Close frees the Sizer. It does nothing to the machines, and may be called more than once.
func (s *Sizer) Close() {
	s.mutex.Lock()
	defer s.mutex.Unlock()
	s.free()
}

func (s *Sizer) free() {
	if s.session != nil {
		C.fleet_free_heap(&s.session.heap)
		C.free(unsafe.Pointer(s.session))
		s.session = nil
	}
}

// update makes a call that has no result, but may be refused.
func (s *Sizer) update(args *arguments, f func(*C.session, *C.fleet_NothingOrProblem) C.fleet_TryStatus) error {
	var result C.fleet_NothingOrProblem
	err := s.call(args, func(c *C.session) C.fleet_TryStatus { return f(c, &result) })
	if err == nil && result.kind != C.fleet_NothingOrProblem_ok {
		return Problem(result.anon0[0])
	}
	return err
}

func (s *Sizer) call(args *arguments, f func(*C.session) C.fleet_TryStatus) error {
	defer args.pins.Unpin()
	if args.err != nil {
		return args.err
	}

	s.mutex.Lock()
	defer s.mutex.Unlock()
	if s.session == nil {
		return ErrClosed
	}

	// The reason that a call stopped is kept by its thread.
	runtime.LockOSThread()
	defer runtime.UnlockOSThread()
	if f(s.session) != C.fleet_RETURNED {
		err := fmt.Errorf("%w: %s", ErrClosed, C.GoString(C.fleet_stopped()))
		s.free()
		return err
	}
	return nil
}
