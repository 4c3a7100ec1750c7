package fleet

// #include "library.h"
import "C"

import (
	"cmp"
	"errors"
	"fmt"
	"runtime"
	"time"
	"unicode/utf8"
	"unsafe"
)

// arguments converts one call's arguments to C, and collects what's wrong with them. The library
// tests them too, but it answers a bad one by stopping, which would lose the Sizer.
type arguments struct {
	pins runtime.Pinner
	err  error
}

func (a *arguments) reject(format string, values ...any) {
	a.err = errors.Join(a.err, fmt.Errorf("%w: %s", ErrInvalidArgument, fmt.Sprintf(format, values...)))
}

func (a *arguments) str(s string) C.fleet_Str {
	if !utf8.ValidString(s) {
		a.reject("%q isn't UTF-8", s)
	}
	data := unsafe.StringData(s)
	a.pins.Pin(data)
	return C.fleet_Str{data: (*C.char)(unsafe.Pointer(data)), size: C.size_t(len(s))}
}

func (a *arguments) text(s string) C.fleet_Text {
	borrowed := a.str(s)
	return C.fleet_Text{data: borrowed.data, size: borrowed.size}
}

// The library's times reach about 18,000 years from 1970.
const maxSeconds = (1 << 59) / 1_000_000

func (a *arguments) moment(t time.Time) C.fleet_Moment {
	if t.IsZero() || t.Unix() < -maxSeconds || t.Unix() >= maxSeconds {
		a.reject("the time %v is unset or out of range", t)
	}
	return C.fleet_Moment(t.UnixMicro())
}

func (a *arguments) state(s State) C.fleet_State {
	state, ok := states[s]
	if !ok {
		a.reject("%q isn't a state", s)
	}
	return state
}

func duration(d time.Duration) C.fleet_Duration { return C.fleet_Duration(d.Microseconds()) }

// The library's times are in whole microseconds. A shorter retry time mustn't become 0, which would
// accept a negative one, and turn pauses off for a positive one.
func retryTime(d time.Duration) C.fleet_Duration {
	if duration(d) == 0 {
		return C.fleet_Duration(cmp.Compare(d, 0))
	}
	return duration(d)
}

func (a *arguments) policy(p Policy) C.fleet_Policy {
	sizes := make([]C.fleet_MachineSize, len(p.Sizes))
	for i, size := range p.Sizes {
		sizes[i] = C.fleet_MachineSize{
			name:           a.text(size.Name),
			jobs_per_hour:  C.double(size.JobsPerHour),
			price_per_hour: C.int64_t(size.PricePerHour),
			boot_time:      duration(size.BootTime),
			billing_period: duration(size.BillingPeriod),
			limit:          C.int64_t(size.Limit),
		}
	}
	a.pins.Pin(unsafe.SliceData(sizes))
	return C.fleet_Policy{
		name:             a.text(p.Name),
		sizes:            C.fleet_MachineSizeList{data: unsafe.SliceData(sizes), size: C.size_t(len(sizes))},
		min_workers:      C.int64_t(p.MinWorkers),
		max_workers:      C.int64_t(p.MaxWorkers),
		clear_within:     duration(p.ClearWithin),
		measure_over:     duration(p.MeasureOver),
		stale_after:      duration(p.StaleAfter),
		lost_after:       duration(p.LostAfter),
		stop_time:        duration(p.StopTime),
		retire_window:    duration(p.RetireWindow),
		headroom_percent: C.int64_t(p.HeadroomPercent),
		retry_after:      retryTime(p.RetryAfter),
	}
}

func goList[From, To any](data *From, size C.size_t, convert func(From) To) []To {
	var list []To
	for _, item := range unsafe.Slice(data, size) {
		list = append(list, convert(item))
	}
	return list
}

func goString(text C.fleet_Text) string {
	return string(unsafe.Slice((*byte)(unsafe.Pointer(text.data)), text.size))
}

func goStrings(list C.fleet_TextList) []string { return goList(list.data, list.size, goString) }

// goPlan copies a plan out of the library's memory.
func goPlan(from *C.fleet_Plan) Plan {
	plan := Plan{
		Launch: goList(from.launch.data, from.launch.size, func(order C.fleet_Order) Order {
			return Order{ID: goString(order.id), Size: goString(order.size)}
		}),
		Drain:      goStrings(from.drain),
		DrainAgain: goStrings(from.drain_again),
		Stop:       goStrings(from.stop),
		Lost:       goStrings(from.lost),
		Stalled:    goStrings(from.stalled),
		Requested:  int(from.requested),
		Paused: goList(from.paused.data, from.paused.size, func(pause C.fleet_PausedSize) PausedSize {
			return PausedSize{Size: goString(pause.size), Until: time.UnixMicro(int64(pause.until))}
		}),
		WantsASize:   bool(from.wants_a_size),
		NeededJobs:   float64(from.needed_jobs),
		CapacityJobs: float64(from.capacity_jobs),
		JobsPerHour: goList(from.jobs_per_hour.data, from.jobs_per_hour.size, func(speed C.double) float64 {
			return float64(speed)
		}),
		ArrivalsPerHour: float64(from.arrivals_per_hour),
	}
	if from.hold.is_some {
		plan.Hold = holds[from.hold.value]
	}
	return plan
}
