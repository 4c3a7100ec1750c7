package main

import (
	"errors"
	"time"

	"fleet"
)

// Cloud is all that the controller needs from the outside world.
type Cloud interface {
	// Machines lists the fleet's machines. It may lag behind their launches.
	Machines() []Machine
	// Queue measures the queue, if it can.
	Queue() (report fleet.QueueReport, ok bool)
	// Heartbeats returns the reports that have come since it was last called, by worker ID.
	Heartbeats() map[string]fleet.WorkerReport
	// IsGone is true only if the machine certainly doesn't exist, and never will.
	IsGone(id string) bool
	// Launch returns an error that wraps ErrRefused if the machine certainly wasn't started.
	Launch(order fleet.Order) error
	Drain(id string) error
	Stop(id string) error
}

var ErrRefused = errors.New("the cloud refused the request")

type Machine struct {
	ID, Size   string
	LaunchedAt time.Time
}

type Controller struct {
	now   func() time.Time
	cloud Cloud
	sizer *fleet.Sizer
}

// NewController takes over the machines that already exist, so that they aren't ordered again.
// A real one is given time.Now as its clock.
func NewController(now func() time.Time, policy fleet.Policy, cloud Cloud) (*Controller, error) {
	sizer, err := fleet.New(policy)
	if err != nil {
		return nil, err
	}
	c := &Controller{now, cloud, sizer}
	if err := c.adopt(func(string) bool { return true }); err != nil {
		c.Close()
		return nil, err
	}
	return c, nil
}

// adopt takes over the listed machines whose IDs match.
func (c *Controller) adopt(matches func(id string) bool) error {
	var errs []error
	for _, machine := range c.cloud.Machines() {
		if matches(machine.ID) {
			errs = append(errs, c.sizer.Adopt(c.now(), machine.ID, machine.Size, machine.LaunchedAt))
		}
	}
	return errors.Join(errs...)
}

func (c *Controller) Close() { c.sizer.Close() }

// Tick reports what has been heard, and carries out the plan. One error doesn't hold up the rest.
func (c *Controller) Tick() (fleet.Plan, error) {
	// The clock is read after each measurement, since a report that's dated later is refused.
	var errs []error
	if report, ok := c.cloud.Queue(); ok {
		errs = append(errs, c.sizer.ReportQueue(c.now(), report))
	}
	strangers := map[string]bool{}
	for id, report := range c.cloud.Heartbeats() {
		err := c.sizer.ReportWorker(c.now(), id, report)
		if errors.Is(err, fleet.ErrUnknownWorker) && !c.cloud.IsGone(id) {
			strangers[id] = true
		}
		errs = append(errs, err)
	}

	// A machine that was ordered just before a restart may not have been listed then.
	if len(strangers) > 0 {
		errs = append(errs, c.adopt(func(id string) bool { return strangers[id] }))
	}

	plan, err := c.sizer.Decide(c.now())
	errs = append(errs, err)

	for _, order := range plan.Launch {
		// After any other error the machine may exist, so it keeps counting until it's lost.
		err := c.cloud.Launch(order)
		if errors.Is(err, ErrRefused) {
			errs = append(errs, c.sizer.ReportRefusal(c.now(), order.ID))
		}
		errs = append(errs, err)
	}

	// A drain or a stop that fails is named again by the next plan.
	for _, id := range append(plan.Drain, plan.DrainAgain...) {
		errs = append(errs, c.cloud.Drain(id))
	}
	for _, id := range plan.Stop {
		err := c.cloud.Stop(id)
		if err == nil {
			err = c.sizer.Remove(id)
		}
		errs = append(errs, err)
	}

	// A lost machine that still exists may have a job, so it's left for a person to look at.
	for _, id := range plan.Lost {
		if c.cloud.IsGone(id) {
			errs = append(errs, c.sizer.Remove(id))
		}
	}
	return plan, errors.Join(errs...)
}
