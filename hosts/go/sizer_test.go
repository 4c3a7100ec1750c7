package fleet_test

import (
	"errors"
	"fmt"
	"reflect"
	"sync"
	"sync/atomic"
	"testing"
	"time"

	"fleet"
)

var start = time.Unix(1_800_000_000, 0)

func samplePolicy() fleet.Policy {
	return fleet.Policy{
		Name: "test",
		Sizes: []fleet.MachineSize{
			{Name: "small", JobsPerHour: 60, PricePerHour: 10, BootTime: 2 * time.Minute, BillingPeriod: time.Hour},
			{Name: "large", JobsPerHour: 600, PricePerHour: 60, BootTime: 5 * time.Minute, BillingPeriod: time.Hour},
		},
		MaxWorkers:      100,
		ClearWithin:     30 * time.Minute,
		MeasureOver:     5 * time.Minute,
		StaleAfter:      2 * time.Minute,
		LostAfter:       10 * time.Minute,
		StopTime:        time.Minute,
		RetireWindow:    5 * time.Minute,
		HeadroomPercent: 20,
	}
}

func must(t *testing.T, err error) {
	t.Helper()
	if err != nil {
		t.Fatal(err)
	}
}

func newSizer(t *testing.T, policy fleet.Policy) *fleet.Sizer {
	t.Helper()
	sizer, err := fleet.New(policy)
	must(t, err)
	t.Cleanup(sizer.Close)
	return sizer
}

func decide(t *testing.T, sizer *fleet.Sizer, now time.Time) fleet.Plan {
	t.Helper()
	plan, err := sizer.Decide(now)
	must(t, err)
	return plan
}

func expect[T any](t *testing.T, got, want T) {
	t.Helper()
	if !reflect.DeepEqual(got, want) {
		t.Fatalf("got %+v, want %+v", got, want)
	}
}

func TestBacklogIsOrderedOnce(t *testing.T) {
	sizer := newSizer(t, samplePolicy())
	must(t, sizer.ReportQueue(start, fleet.QueueReport{At: start, Depth: 225}))
	expect(t, decide(t, sizer, start), fleet.Plan{
		Launch:       []fleet.Order{{ID: "test-1800000000000-1", Size: "large"}, {ID: "test-1800000000000-2", Size: "small"}},
		Requested:    2,
		Hold:         fleet.QueueHistoryShort,
		NeededJobs:   270,
		CapacityJobs: 278,
		JobsPerHour:  []float64{60, 600},
	})
	expect(t, decide(t, sizer, start.Add(time.Minute)).Launch, nil)

	late := decide(t, sizer, start.Add(13*time.Minute))
	expect(t, late.Lost, []string{"test-1800000000000-2"})
	expect(t, late.Hold, fleet.QueueStale)
}

func TestWorkerIsDrainedBeforeItIsStopped(t *testing.T) {
	sizer := newSizer(t, samplePolicy())
	for minute := -10; minute <= 0; minute++ {
		must(t, sizer.ReportQueue(start, fleet.QueueReport{At: start.Add(time.Duration(minute) * time.Minute)}))
	}
	must(t, sizer.Adopt(start, "né", "small", start.Add(-55*time.Minute)))
	after := func(age time.Duration, state fleet.State) fleet.Plan {
		must(t, sizer.ReportWorker(start, "né", fleet.WorkerReport{At: start.Add(-age), State: state}))
		return decide(t, sizer, start)
	}
	named := func(plan fleet.Plan) string { return fmt.Sprint(plan.Drain, plan.DrainAgain, plan.Stop) }

	expect(t, after(4*time.Minute, fleet.Booting).Hold, fleet.WorkerBooting)
	expect(t, after(3*time.Minute, fleet.Idle).Hold, fleet.WorkerStale)
	expect(t, named(after(0, fleet.Busy)), "[] [] []")
	expect(t, named(after(0, fleet.Idle)), "[né] [] []")
	expect(t, named(after(0, fleet.Busy)), "[] [né] []")
	expect(t, named(after(0, fleet.Draining)), "[] [] []")
	expect(t, named(after(0, fleet.Drained)), "[] [] [né]")
	must(t, sizer.Remove("né"))
	expect(t, named(decide(t, sizer, start)), "[] [] []")
}

func TestStalledWorkerIsNamedUntilItIsLost(t *testing.T) {
	sizer := newSizer(t, samplePolicy())
	must(t, sizer.Adopt(start, "a", "small", start))
	now := start.Add(11 * time.Minute)
	must(t, sizer.ReportWorker(now, "a", fleet.WorkerReport{At: start, State: fleet.Busy}))
	must(t, sizer.ReportWorker(now, "a", fleet.WorkerReport{At: now, State: fleet.Draining}))
	named := func(plan fleet.Plan) string { return fmt.Sprint(plan.Stalled, plan.Lost, plan.Stop) }

	expect(t, named(decide(t, sizer, now)), "[a] [] []")
	expect(t, named(decide(t, sizer, now.Add(11*time.Minute))), "[] [a] []")
}

// The library's proofs stop at its C interface, so a field that's dropped or swapped shows only here.
func TestPaidTimeAndMinimumReachTheLibrary(t *testing.T) {
	policy := samplePolicy()
	policy.MinWorkers = 1
	policy.Sizes[0].BillingPeriod = 45 * time.Minute
	for age := range 50 {
		sizer := newSizer(t, policy)
		for minute := -10; minute <= 0; minute++ {
			must(t, sizer.ReportQueue(start, fleet.QueueReport{At: start.Add(time.Duration(minute) * time.Minute)}))
		}
		for _, id := range []string{"a", "b"} {
			must(t, sizer.Adopt(start, id, "small", start.Add(-time.Duration(age)*time.Minute)))
			must(t, sizer.ReportWorker(start, id, fleet.WorkerReport{At: start, State: fleet.Idle}))
		}
		want := 2
		if 39 <= age && age <= 44 {
			want = 1
		}
		if got := decide(t, sizer, start).Requested; got != want {
			t.Errorf("at %d minutes old, %d are requested, want %d", age, got, want)
		}
	}
}

func TestMeasurementsReachThePlan(t *testing.T) {
	sizer := newSizer(t, samplePolicy())
	must(t, sizer.Adopt(start, "a", "large", start))
	now := start
	for minute := range int64(181) {
		now = start.Add(time.Duration(minute) * time.Minute)
		must(t, sizer.ReportQueue(now, fleet.QueueReport{At: now, Finished: 3 * minute}))
		must(t, sizer.ReportWorker(now, "a", fleet.WorkerReport{At: now, State: fleet.Busy, Finished: 4 * minute}))
	}
	plan := decide(t, sizer, now)
	expect(t, fmt.Sprintf("%.0f %.0f", plan.JobsPerHour, plan.ArrivalsPerHour), "[60 240] 180")
	expect(t, plan.Hold, fleet.NoHold)
}

func TestPriceDecidesBetweenEqualSizes(t *testing.T) {
	policy := samplePolicy()
	policy.MinWorkers = 1
	cheaper := policy.Sizes[0]
	cheaper.Name, cheaper.PricePerHour = "spot", 9
	policy.Sizes = append(policy.Sizes, cheaper)
	expect(t, decide(t, newSizer(t, policy), start).Launch[0].Size, "spot")
}

func TestRefusalsAndLimitsReachThePlan(t *testing.T) {
	policy := samplePolicy()
	policy.RetryAfter = 7 * time.Minute
	policy.Sizes[0].Limit = 3
	sizer := newSizer(t, policy)
	must(t, sizer.ReportQueue(start, fleet.QueueReport{At: start, Depth: 200}))
	first := decide(t, sizer, start)
	expect(t, first.WantsASize, false)

	now := start.Add(time.Second)
	must(t, sizer.ReportRefusal(now, first.Launch[0].ID))
	plan := decide(t, sizer, now)
	expect(t, plan.Paused, []fleet.PausedSize{{Size: "large", Until: now.Add(7 * time.Minute)}})
	expect(t, plan.WantsASize, true)
	expect(t, plan.Requested, 3)
}

func TestBadCallsLeaveTheSizerUsable(t *testing.T) {
	sizer := newSizer(t, samplePolicy())
	must(t, sizer.Adopt(start, "a", "small", start))
	for i, c := range []struct{ got, want error }{
		{sizer.Adopt(start, "a", "small", start), fleet.ErrKnownWorker},
		{sizer.Adopt(start, "b", "", start), fleet.ErrUnknownSize},
		{sizer.Adopt(start, "\xff", "small", start), fleet.ErrInvalidArgument},
		{sizer.Adopt(start, "b", "small", time.Time{}), fleet.ErrInvalidArgument},
		{sizer.Adopt(start, "b", "small", start.AddDate(20_000, 0, 0)), fleet.ErrInvalidArgument},
		{sizer.Remove(""), fleet.ErrUnknownWorker},
		{sizer.ReportRefusal(start, "b"), fleet.ErrUnknownWorker},
		{sizer.ReportRefusal(start, "a"), fleet.ErrNotAwaited},
		{sizer.ReportRefusal(time.Time{}, "a"), fleet.ErrInvalidArgument},
		{sizer.ReportWorker(start, "a", fleet.WorkerReport{At: start}), fleet.ErrInvalidArgument},
		{sizer.ReportQueue(start, fleet.QueueReport{At: start, Depth: -1}), fleet.ErrNegativeCount},
		{sizer.ReportQueue(start, fleet.QueueReport{At: start.Add(time.Second)}), fleet.ErrFromTheFuture},
	} {
		if !errors.Is(c.got, c.want) {
			t.Errorf("case %d: got %v, want %v", i, c.got, c.want)
		}
	}
	expect(t, decide(t, sizer, start).Requested, 1)

	sizer.Close()
	expect(t, sizer.Remove("a"), fleet.ErrClosed)
}

func TestBadPolicyIsExplained(t *testing.T) {
	policy := samplePolicy()
	policy.Sizes = nil
	_, err := fleet.New(policy)
	expect(t, fmt.Sprint(err), "fleet: the policy needs at least one machine size")
	expect(t, fleet.Problem(255).Error(), "fleet: unknown problem")

	policy = samplePolicy()
	policy.RetryAfter = -time.Nanosecond
	_, err = fleet.New(policy)
	expect(t, fmt.Sprint(err), "fleet: the policy's times must be positive, though the stop and retry times may be 0")
}

func TestHugeGuessIsRefused(t *testing.T) {
	policy := samplePolicy()
	policy.Sizes[0].JobsPerHour = 1e12
	expect(t, decide(t, newSizer(t, policy), start).JobsPerHour, []float64{1e12, 600})

	policy.Sizes[0].JobsPerHour++
	_, err := fleet.New(policy)
	expect(t, fmt.Sprint(err), "fleet: a size's jobs per hour must be positive and finite, and at most a million million")
}

func TestCallersAtOnceOrderOneShortageOnce(t *testing.T) {
	sizer := newSizer(t, samplePolicy())
	var launched atomic.Int64
	var callers sync.WaitGroup
	for range 8 {
		callers.Add(1)
		go func() {
			defer callers.Done()
			for range 200 {
				err := sizer.ReportQueue(start, fleet.QueueReport{At: start, Depth: 2500})
				plan, decideErr := sizer.Decide(start)
				for _, order := range plan.Launch {
					report := fleet.WorkerReport{At: start, State: fleet.Booting}
					err = errors.Join(err, sizer.ReportWorker(start, order.ID, report))
					launched.Add(1)
				}
				if err = errors.Join(err, decideErr); err != nil {
					t.Error(err)
				}
			}
		}()
	}
	callers.Wait()
	expect(t, launched.Load(), 12)
}

func TestCallersAtOnceReplaceARefusedShortageOnce(t *testing.T) {
	policy := samplePolicy()
	policy.RetryAfter = 5 * time.Minute
	sizer := newSizer(t, policy)
	must(t, sizer.ReportQueue(start, fleet.QueueReport{At: start, Depth: 1250}))
	orders := decide(t, sizer, start).Launch
	var refused, launched atomic.Int64
	var callers sync.WaitGroup
	for range 8 {
		callers.Add(1)
		go func() {
			defer callers.Done()
			for _, order := range orders {
				if sizer.ReportRefusal(start, order.ID) == nil {
					refused.Add(1)
				}
				plan, err := sizer.Decide(start)
				if err != nil {
					t.Error(err)
				}
				launched.Add(int64(len(plan.Launch)))
			}
		}()
	}
	callers.Wait()

	// Six large machines would have done the 1,500 jobs that are needed, and a small one does 28.
	expect(t, refused.Load(), 6)
	expect(t, launched.Load(), 54)
	expect(t, decide(t, sizer, start).Paused, []fleet.PausedSize{{Size: "large", Until: start.Add(5 * time.Minute)}})
}

func TestHundredThousandWorkers(t *testing.T) {
	policy := samplePolicy()
	policy.MaxWorkers = 100_000
	sizer := newSizer(t, policy)
	must(t, sizer.ReportQueue(start, fleet.QueueReport{At: start, Depth: 1 << 62}))
	orders := decide(t, sizer, start).Launch
	expect(t, len(orders), policy.MaxWorkers)

	now := start.Add(55 * time.Minute)
	for minute := -10; minute <= 0; minute++ {
		must(t, sizer.ReportQueue(now, fleet.QueueReport{At: now.Add(time.Duration(minute) * time.Minute)}))
	}
	for _, order := range orders {
		must(t, sizer.ReportWorker(now, order.ID, fleet.WorkerReport{At: now, State: fleet.Idle}))
	}
	expect(t, len(decide(t, sizer, now).Drain), policy.MaxWorkers)
}

func TestHundredThousandStuckMachines(t *testing.T) {
	policy := samplePolicy()
	policy.MinWorkers, policy.MaxWorkers = 10, 100_000
	sizer := newSizer(t, policy)
	must(t, sizer.ReportQueue(start, fleet.QueueReport{At: start, Depth: 1 << 62}))
	orders := decide(t, sizer, start).Launch

	now := start.Add(55 * time.Minute)
	for minute := -10; minute <= 0; minute++ {
		must(t, sizer.ReportQueue(now, fleet.QueueReport{At: now.Add(time.Duration(minute) * time.Minute), Depth: 1 << 62}))
	}
	for _, order := range orders {
		must(t, sizer.ReportWorker(now, order.ID, fleet.WorkerReport{At: now, State: fleet.Booting}))
	}
	plan := decide(t, sizer, now)
	expect(t, []int{len(plan.Lost), len(plan.Drain), len(plan.Launch)}, []int{100_000, 99_990, 0})
	expect(t, plan.Hold, fleet.WorkerBooting)
}

func TestHundredThousandRefusals(t *testing.T) {
	policy := samplePolicy()
	policy.MinWorkers, policy.MaxWorkers, policy.RetryAfter = 100_000, 100_000, time.Minute
	policy.Sizes[0].Limit, policy.Sizes[1].Limit = 60_000, 60_000
	sizer := newSizer(t, policy)
	for range 2 {
		counts := map[string]int{}
		for _, order := range decide(t, sizer, start).Launch {
			counts[order.Size]++
			must(t, sizer.ReportRefusal(start, order.ID))
		}
		expect(t, counts, map[string]int{"small": 60_000, "large": 40_000})
	}
}

// Half of them take no jobs, and the other half are kept busy at a tenth of their guess.
func TestHundredThousandIdleOrSlowWorkers(t *testing.T) {
	policy := samplePolicy()
	policy.MaxWorkers = 200_000
	sizer := newSizer(t, policy)
	for n := range 50_000 {
		must(t, sizer.Adopt(start, fmt.Sprint("idle", n), "small", start))
		must(t, sizer.Adopt(start, fmt.Sprint("slow", n), "large", start))
	}

	now := start
	for minute := int64(0); minute <= 12; minute += 2 {
		now = start.Add(time.Duration(minute) * time.Minute)
		must(t, sizer.ReportQueue(now, fleet.QueueReport{At: now, Depth: 1 << 40}))
		for n := range 50_000 {
			must(t, sizer.ReportWorker(now, fmt.Sprint("idle", n), fleet.WorkerReport{At: now, State: fleet.Idle}))
			must(t, sizer.ReportWorker(now, fmt.Sprint("slow", n), fleet.WorkerReport{At: now, State: fleet.Busy, Finished: minute}))
		}
	}
	plan := decide(t, sizer, now)
	expect(t, []int{len(plan.Stalled), len(plan.Launch)}, []int{50_000, 100_000})
	expect(t, fmt.Sprintf("%.0f %s", plan.JobsPerHour, plan.Launch[0].Size), "[60 60] large")
}
