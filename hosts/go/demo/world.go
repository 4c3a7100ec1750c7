package main

import (
	"errors"
	"math/rand/v2"
	"slices"
	"time"

	"fleet"
)

// World is a pretend cloud and queue that runs a second at a time. Its machines are slower than the
// policy says, both to boot and to work.
type World struct {
	Now        time.Time
	Blackout   bool          // No measurement gets through.
	SoldOut    string        // Every order for this size is refused.
	FaultRate  float64       // The share of requests and heartbeats that go wrong.
	Latency    time.Duration // How long a measurement takes. A tick's must add up to under a second.
	ListingLag time.Duration // How long a new machine is left out of Machines.

	Finished    int64
	LongestWait time.Duration
	JobsCutOff  int
	Bill        int64

	sizes    map[string]fleet.MachineSize
	random   *rand.Rand
	waiting  []time.Time // When each job arrived.
	machines []*machine
}

type machine struct {
	Machine
	readyAt, paidUntil, jobEndsAt time.Time
	hasJob, isDraining, isStuck   bool
	finished                      int64
}

var errTimeout = errors.New("the request timed out")

func NewWorld(now time.Time, sizes []fleet.MachineSize, seed uint64) *World {
	w := &World{Now: now, sizes: map[string]fleet.MachineSize{}, random: rand.New(rand.NewPCG(seed, 0))}
	for _, size := range sizes {
		w.sizes[size.Name] = size
	}
	return w
}

func (w *World) Clock() time.Time { return w.Now }

func (w *World) Submit(jobs int) {
	w.waiting = append(w.waiting, slices.Repeat([]time.Time{w.Now}, jobs)...)
}

// Step passes a second, in which jobs arrive at random at the given rate.
func (w *World) Step(jobsPerHour float64) {
	w.Now = w.Now.Truncate(time.Second).Add(time.Second)
	for left := jobsPerHour/3600 - w.random.ExpFloat64(); left > 0; left -= w.random.ExpFloat64() {
		w.Submit(1)
	}
	if len(w.waiting) > 0 {
		w.LongestWait = max(w.LongestWait, w.Now.Sub(w.waiting[0]))
	}

	for _, m := range w.machines {
		size := w.sizes[m.Size]
		if w.Now.After(m.paidUntil) {
			m.paidUntil = m.paidUntil.Add(size.BillingPeriod)
			w.Bill += int64(float64(size.PricePerHour) * size.BillingPeriod.Hours())
		}
		if m.hasJob && !w.Now.Before(m.jobEndsAt) {
			m.hasJob = false
			m.finished++
			w.Finished++
		}
		if w.state(m) == fleet.Idle && len(w.waiting) > 0 {
			w.waiting = w.waiting[1:]
			hours := (0.7 + w.random.Float64()) / size.JobsPerHour
			m.hasJob, m.jobEndsAt = true, w.Now.Add(time.Duration(hours*float64(time.Hour)))
		}
	}
}

// Crash kills the oldest machine without a word.
func (w *World) Crash() { w.machines = w.machines[1:] }

// Hang holds up the oldest busy machine's job, and returns its ID. It goes on reporting as usual.
func (w *World) Hang(delay time.Duration) string {
	m := w.machines[slices.IndexFunc(w.machines, func(m *machine) bool { return m.hasJob })]
	m.jobEndsAt = w.Now.Add(delay)
	return m.ID
}

// Stick keeps the newest machine booting until it's drained.
func (w *World) Stick() { w.machines[len(w.machines)-1].isStuck = true }

func (w *World) Depth() int { return len(w.waiting) }

func (w *World) state(m *machine) fleet.State {
	switch {
	case w.Now.Before(m.readyAt), m.isStuck && !m.isDraining:
		return fleet.Booting
	case m.isDraining && m.hasJob:
		return fleet.Draining
	case m.isDraining:
		return fleet.Drained
	case m.hasJob:
		return fleet.Busy
	}
	return fleet.Idle
}

func (w *World) goesWrong() bool { return w.random.Float64() < w.FaultRate }

func (w *World) find(id string) int {
	return slices.IndexFunc(w.machines, func(m *machine) bool { return m.ID == id })
}

func (w *World) Machines() (list []Machine) {
	for _, m := range w.machines {
		if w.Now.Sub(m.LaunchedAt) >= w.ListingLag {
			list = append(list, m.Machine)
		}
	}
	return list
}

func (w *World) Queue() (fleet.QueueReport, bool) {
	w.Now = w.Now.Add(w.Latency)
	report := fleet.QueueReport{At: w.Now, Depth: int64(w.Depth()), Finished: w.Finished}
	return report, !w.Blackout && !w.goesWrong()
}

func (w *World) Heartbeats() map[string]fleet.WorkerReport {
	w.Now = w.Now.Add(w.Latency)
	reports := map[string]fleet.WorkerReport{}
	for _, m := range w.machines {
		if !w.Blackout && !w.goesWrong() {
			reports[m.ID] = fleet.WorkerReport{At: w.Now, State: w.state(m), Finished: m.finished}
		}
	}
	return reports
}

func (w *World) IsGone(id string) bool { return w.find(id) < 0 }

func (w *World) Launch(order fleet.Order) error {
	if order.Size == w.SoldOut || w.goesWrong() {
		return ErrRefused
	}
	w.machines = append(w.machines, &machine{
		Machine:   Machine{ID: order.ID, Size: order.Size, LaunchedAt: w.Now},
		readyAt:   w.Now.Add(w.sizes[order.Size].BootTime + time.Duration(w.random.IntN(60))*time.Second),
		paidUntil: w.Now,
	})
	if w.goesWrong() {
		return errTimeout
	}
	return nil
}

func (w *World) Drain(id string) error {
	if w.IsGone(id) || w.goesWrong() {
		return errTimeout
	}
	w.machines[w.find(id)].isDraining = true
	return nil
}

func (w *World) Stop(id string) error {
	if w.goesWrong() {
		return errTimeout
	}
	if at := w.find(id); at >= 0 {
		if w.machines[at].hasJob {
			w.JobsCutOff++
		}
		w.machines = slices.Delete(w.machines, at, at+1)
	}
	return nil
}
