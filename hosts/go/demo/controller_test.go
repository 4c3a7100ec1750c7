package main

import (
	"testing"
	"time"
)

func newController(t *testing.T, world *World) *Controller {
	t.Helper()
	controller, err := NewController(world.Clock, policy, world)
	if err != nil {
		t.Fatal(err)
	}
	t.Cleanup(controller.Close)
	return controller
}

func TestBacklogIsSeenThoughMeasuringTakesTime(t *testing.T) {
	world := NewWorld(midnight, policy.Sizes, 1)
	world.Latency = time.Millisecond
	world.Submit(2000)
	plan, err := newController(t, world).Tick()
	if err != nil || plan.NeededJobs != 2400 {
		t.Fatalf("planned for %v jobs, with the error %v", plan.NeededJobs, err)
	}
}
