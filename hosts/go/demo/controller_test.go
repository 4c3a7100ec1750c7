package main

import (
	"errors"
	"strings"
	"testing"
	"time"

	"fleet"
)

func newController(t *testing.T, world *World) *Controller {
	t.Helper()
	controller, err := NewController(world.Clock, policy, world)
	if err != nil {
		t.Fatal(err)
	}
	t.Cleanup(controller.Close)
	return controller
}

func TestBacklogIsSeenThoughMeasuringTakesTime(t *testing.T) {
	world := NewWorld(midnight, policy.Sizes, 1)
	world.Latency = time.Millisecond
	world.Submit(2000)
	plan, err := newController(t, world).Tick()
	if err != nil || plan.NeededJobs != 2400 {
		t.Fatalf("planned for %v jobs, with the error %v", plan.NeededJobs, err)
	}
}

func TestMachinesThatWereNotListedAtARestartAreRetired(t *testing.T) {
	world := NewWorld(midnight, policy.Sizes, 1)
	world.ListingLag = time.Minute
	world.Submit(2000)
	if _, err := newController(t, world).Tick(); err != nil {
		t.Fatal(err)
	}

	advance(world)
	restarted := newController(t, world)
	for ; world.Now.Hour() < 3; advance(world) {
		// Until a machine is listed, its heartbeats are errors.
		if _, err := restarted.Tick(); err != nil && !errors.Is(err, fleet.ErrUnknownWorker) {
			t.Fatal(err)
		}
	}
	if left := len(world.Machines()); left != policy.MinWorkers {
		t.Fatalf("still paying for %d machines", left)
	}
}

func TestHungWorkerIsNamedAndLeftToFinish(t *testing.T) {
	world := NewWorld(midnight, policy.Sizes, 1)
	world.Submit(2000)
	controller := newController(t, world)
	var hung string
	var hungAt time.Time
	for ; world.Now.Hour() < 3; advance(world) {
		// The very first job hangs, just before the first report that finds it.
		if hung == "" && len(world.machines) > 0 && world.machines[0].hasJob {
			hung, hungAt = world.Hang(2*time.Hour), world.Now
		}
		plan, err := controller.Tick()
		want := ""
		if age := world.Now.Sub(hungAt); policy.LostAfter < age && age < 2*time.Hour {
			want = hung
		}
		if got := strings.Join(plan.Stalled, " "); err != nil || got != want {
			t.Fatalf("%s: got %q and the error %v, want %q", world.Now, got, err, want)
		}
	}
	if world.JobsCutOff > 0 {
		t.Errorf("%d jobs were cut off", world.JobsCutOff)
	}
}

func TestBatchIsDoneBySmallMachinesWhileLargeIsSoldOut(t *testing.T) {
	world := NewWorld(midnight, policy.Sizes, 1)
	world.SoldOut = "large"
	world.Submit(1000)
	controller := newController(t, world)
	if _, err := controller.Tick(); !errors.Is(err, ErrRefused) {
		t.Fatalf("got the error %v, want a refusal", err)
	}
	plan, err := controller.Tick()
	if err != nil || len(plan.Paused) != 1 || !plan.Paused[0].Until.Equal(midnight.Add(policy.RetryAfter)) {
		t.Fatalf("got the pauses %v, and the error %v", plan.Paused, err)
	}

	for ; world.Now.Hour() < 1; advance(world) {
		if _, err := controller.Tick(); err != nil && !errors.Is(err, ErrRefused) {
			t.Fatal(err)
		}
	}
	if world.Finished < 1000 || world.LongestWait > policy.ClearWithin {
		t.Errorf("%d jobs finished, and one waited for %v", world.Finished, world.LongestWait)
	}
}
