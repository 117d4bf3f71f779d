//go:build !quick

package sourcing

// Each of these tests has a process of its own, so that no other test's memory is counted.

import (
	"fmt"
	"os"
	"reflect"
	"regexp"
	"runtime"
	"strconv"
	"sync"
	"testing"
)

func skipUnlessLinux(t *testing.T) {
	if runtime.GOOS != "linux" {
		t.Skip("it reads /proc")
	}
}

// megabytes reads one of the kernel's counts of this process's memory.
func megabytes(t *testing.T, name string) int {
	status, err := os.ReadFile("/proc/self/status")
	if err != nil {
		t.Fatal(err)
	}
	kilobytes, _ := strconv.Atoi(string(regexp.MustCompile(name + `:\s*(\d+) kB`).FindSubmatch(status)[1]))
	return kilobytes * 1024 / 1_000_000
}

func expectLittleResident(t *testing.T) {
	t.Helper()
	idle := megabytes(t, "VmRSS")
	t.Logf("%d MB is resident, after a peak of %d MB", idle, megabytes(t, "VmHWM"))
	if idle >= 200 {
		t.Error("that's too much")
	}
}

// mugADay orders mugs that none of the stores has. Each store gets one a day.
func mugADay(mugs int64, stores, days int) Request {
	request := Request{Order: Order{march(1), march(5), []Line{{"mug", mugs, ""}}}}
	for s := range stores {
		store := fmt.Sprint("store", s)
		request.Rates = append(request.Rates, Rate{store, "ground", int64(600 + 7*s), int64(1 + s%5)})
		for day := range days {
			request.Receipts = append(request.Receipts, Receipt{store, "mug", 1, march(1 + day)})
		}
	}
	return request
}

func TestThirtyLargeCallsLeaveLittleResident(t *testing.T) {
	skipUnlessLinux(t)
	inNewProcess(t, "", func() {
		request := mugADay(10_000, 65, 365)
		first := checkedPlan(t, request)
		if len(first.Waiting) > 0 {
			t.Errorf("%v waits", first.Waiting)
		}
		for range 29 {
			if plan, err := PlanOrder(request); err != nil || !reflect.DeepEqual(plan, first) {
				t.Fatalf("the plan changed: %v", err)
			}
		}
		expectLittleResident(t)
	})
}

// These take from 25 to 200 MB each, in blocks of many sizes. The callers keep their threads afterwards,
// since an allocator may hold on to memory for each.
func TestLargeCallsOfAnyKindOnManyThreadsLeaveLittleResident(t *testing.T) {
	skipUnlessLinux(t)
	inNewProcess(t, "", func() {
		tooCostly := mugADay(2000, 65, 60)
		for i := range tooCostly.Rates {
			tooCostly.Rates[i].Cost <<= 50
		}
		requests := []Request{
			mugADay(2000, 65, 60),
			tooCostly,
			restock{shape{lines: 100, sets: 3, extraUnits: 200, stores: 65}, 20_000, 365, 0}.request(1),
			shape{lines: 1000, sets: 100, warehouses: 20, stores: 500}.request(1),
			shape{lines: 4000, sets: 2000, products: 2, stores: 60}.request(1),
			endlessTrades(300, 1000, 1000),
		}

		var callers sync.WaitGroup
		turns, measured := make(chan bool, 4), make(chan bool)
		defer close(measured)
		for i := range 6 * len(requests) {
			callers.Add(1)
			go func() {
				runtime.LockOSThread()
				turns <- true
				if _, err := PlanOrder(requests[i%len(requests)]); (err != nil) != (i%len(requests) == 1) {
					t.Errorf("call %d got %v", i, err)
				}
				<-turns
				callers.Done()
				<-measured
			}()
		}
		callers.Wait()
		expectLittleResident(t)
	})
}
