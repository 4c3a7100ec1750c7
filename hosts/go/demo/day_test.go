package main

import (
	"errors"
	"fmt"
	"testing"
	"time"
)

// playDay checks the rules after every tick. The events are what to do at certain times of day.
func playDay(t *testing.T, world *World, events map[string]func(restart func())) {
	world.Latency = 100 * time.Millisecond
	var controller *Controller
	restart := func() {
		if controller != nil {
			controller.Close()
		}
		var err error
		if controller, err = NewController(world.Clock, policy, world); err != nil {
			t.Fatal(err)
		}
	}
	restart()
	defer func() { controller.Close() }()

	var darkFor time.Duration
	for ; world.Now.Before(midnight.Add(24 * time.Hour)); advance(world) {
		clock := world.Now.Format(time.TimeOnly)
		if event, ok := events[clock]; ok {
			event(restart)
		}
		plan, err := controller.Tick()
		isSoldOut := world.SoldOut != "" && errors.Is(err, ErrRefused)
		if err != nil && world.FaultRate == 0 && !isSoldOut {
			t.Fatalf("%s: %v", clock, err)
		}

		if darkFor += tick; !world.Blackout {
			darkFor = 0
		}
		if darkFor > policy.StaleAfter && len(plan.Drain)+len(plan.Stop) > 0 {
			t.Fatalf("%s: shrank without measurements: %+v", clock, plan)
		}
		// Orders that aren't listed at a restart are made again, so for a while too many may exist.
		tooManyExist := world.ListingLag == 0 && len(world.Machines()) > policy.MaxWorkers
		if plan.Requested < policy.MinWorkers || plan.Requested > policy.MaxWorkers || tooManyExist {
			t.Fatalf("%s: outside the limits: %+v", clock, plan)
		}
	}

	if world.JobsCutOff > 0 {
		t.Errorf("%d jobs were cut off", world.JobsCutOff)
	}
	if world.LongestWait > policy.ClearWithin {
		t.Errorf("a job waited for %v", world.LongestWait)
	}
	if left := world.Machines(); len(left) > 2 || left[0].Size != "small" {
		t.Errorf("still paying at midnight for %v", left)
	}

	// Eight large machines would just keep up with the busiest hour, and be late with the batch.
	if fixed := int64(8 * 40 * 24); world.Bill > fixed*2/3 {
		t.Errorf("the bill is %d, and a fixed fleet's would be %d", world.Bill, fixed)
	}
	t.Logf("longest wait %v, bill %d", world.LongestWait, world.Bill)
}

func TestOrdinaryDay(t *testing.T) {
	for seed := range uint64(10) {
		t.Run(fmt.Sprint(seed), func(t *testing.T) { playDay(t, NewWorld(midnight, policy.Sizes, seed), nil) })
	}
}

func TestDayOfFaults(t *testing.T) {
	for seed := range uint64(10) {
		t.Run(fmt.Sprint(seed), func(t *testing.T) {
			world := NewWorld(midnight, policy.Sizes, seed)
			world.FaultRate = 0.1
			playDay(t, world, map[string]func(func()){
				"02:00:00": func(func()) { world.Crash() },
				"08:02:00": func(restart func()) { restart() },
				"10:00:00": func(func()) { world.Crash() },
				"17:00:00": func(restart func()) { restart() },
			})
		})
	}
}

func TestDayWithLargeSoldOut(t *testing.T) {
	for seed := range uint64(10) {
		t.Run(fmt.Sprint(seed), func(t *testing.T) {
			world := NewWorld(midnight, policy.Sizes, seed)
			playDay(t, world, map[string]func(func()){
				"12:00:00": func(func()) { world.SoldOut = "large" },
				"15:00:00": func(func()) { world.SoldOut = "" },
			})
		})
	}
}

func TestDayWithAStuckMachine(t *testing.T) {
	for seed := range uint64(10) {
		t.Run(fmt.Sprint(seed), func(t *testing.T) {
			world := NewWorld(midnight, policy.Sizes, seed)
			playDay(t, world, map[string]func(func()){"08:00:30": func(func()) { world.Stick() }})
		})
	}
}

func TestDayWithALaggingListAndARestart(t *testing.T) {
	for ticks := range time.Duration(10) {
		restartAt := midnight.Add(8*time.Hour + ticks*tick).Format(time.TimeOnly)
		t.Run(restartAt, func(t *testing.T) {
			world := NewWorld(midnight, policy.Sizes, uint64(ticks))
			world.FaultRate, world.ListingLag = 0.1, 3*time.Minute
			playDay(t, world, map[string]func(func()){restartAt: func(restart func()) { restart() }})
		})
	}
}
