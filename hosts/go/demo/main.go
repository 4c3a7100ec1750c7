// Demo runs a controller through a simulated day, and prints the fleet for each hour, and when a
// size is paused.
package main

import (
	"fmt"
	"log"
	"slices"
	"strings"
	"time"

	"fleet"
)

var policy = fleet.Policy{
	Name: "render",
	Sizes: []fleet.MachineSize{
		{Name: "small", JobsPerHour: 120, PricePerHour: 10, BootTime: 2 * time.Minute, BillingPeriod: time.Hour},
		{Name: "large", JobsPerHour: 600, PricePerHour: 40, BootTime: 4 * time.Minute, BillingPeriod: time.Hour},
	},
	MinWorkers:      1,
	MaxWorkers:      40,
	ClearWithin:     20 * time.Minute,
	MeasureOver:     5 * time.Minute,
	StaleAfter:      2 * time.Minute,
	LostAfter:       10 * time.Minute,
	StopTime:        time.Minute,
	RetireWindow:    5 * time.Minute,
	HeadroomPercent: 20,
	RetryAfter:      5 * time.Minute,
}

const tick = 30 * time.Second

var midnight = time.Date(2027, 1, 6, 0, 0, 0, 0, time.UTC)

// The jobs that arrive in each hour of the day, apart from the morning's batch.
var jobsPerHour = [24]float64{
	30, 30, 30, 30, 30, 30, 200, 1000, 3000, 4000, 4000, 3000,
	2000, 3000, 3000, 2000, 1000, 300, 200, 100, 30, 30, 30, 30,
}

// advance runs the world up to the next tick. A batch of jobs comes at 08:00, and the monitoring is
// down from 16:30 to 18:30, just as the load falls.
func advance(world *World) {
	for range tick / time.Second {
		world.Step(jobsPerHour[world.Now.Hour()])
	}
	clock := world.Now.Format(time.TimeOnly)
	if clock == "08:00:00" {
		world.Submit(2000)
	}
	world.Blackout = "16:30:00" <= clock && clock < "18:30:00"
}

// soldOut returns the size that the cloud has run out of: large, from 12:00 to 15:00.
func soldOut(now time.Time) string {
	if clock := now.Format(time.TimeOnly); "12:00:00" <= clock && clock < "15:00:00" {
		return "large"
	}
	return ""
}

func main() {
	world := NewWorld(midnight, policy.Sizes, 1)
	controller, err := NewController(world.Clock, policy, world)
	if err != nil {
		log.Fatal(err)
	}
	defer controller.Close()

	fmt.Printf("time   jobs/h  waiting  %-32s%-23s%-19s%s\n",
		"machines (# large, o small)", "not shrinking because", "paused", "stalled")
	var paused []fleet.PausedSize
	for ; world.Now.Before(midnight.Add(24 * time.Hour)); advance(world) {
		if world.Now.Format(time.TimeOnly) == "13:30:00" {
			world.Hang(2 * time.Hour)
		}
		world.SoldOut = soldOut(world.Now)
		plan, err := controller.Tick()
		if err != nil {
			log.Print(err)
		}
		isNewPause := len(plan.Paused) > 0 && !slices.Equal(plan.Paused, paused)
		if isNewPause || world.Now.Format("04:05") == "10:00" {
			printRow(world, plan)
		}
		paused = plan.Paused
	}
	fmt.Printf("\n%d jobs finished, %d cut off. The longest wait was %v, and the bill is $%.2f.\n",
		world.Finished, world.JobsCutOff, world.LongestWait, float64(world.Bill)/100)
}

func printRow(world *World, plan fleet.Plan) {
	counts := map[string]int{}
	for _, machine := range world.Machines() {
		counts[machine.Size]++
	}
	picture := strings.Repeat("#", counts["large"]) + strings.Repeat("o", counts["small"])
	var paused []string
	for _, pause := range plan.Paused {
		paused = append(paused, pause.Size+" until "+pause.Until.UTC().Format("15:04"))
	}
	row := fmt.Sprintf("%s  %6.0f  %7d  %-32s%-23s%-19s%s",
		world.Now.Format("15:04"), jobsPerHour[world.Now.Hour()], world.Depth(), picture, plan.Hold,
		strings.Join(paused, ", "), strings.Join(plan.Stalled, " "))
	fmt.Println(strings.TrimRight(row, " "))
}
