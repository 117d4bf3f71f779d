package sourcing

import (
	"fmt"
	"os"
	"os/exec"
	"reflect"
	"regexp"
	"runtime"
	"strconv"
	"testing"
)

// inNewProcess runs the body in a process of its own, so that no other test's memory is counted.
func inNewProcess(t *testing.T, body func()) {
	if runtime.GOOS != "linux" {
		t.Skip("it reads /proc")
	}
	t.Parallel()
	if os.Getenv("IS_ALONE") != "" {
		body()
		return
	}
	command := exec.Command(os.Args[0], "-test.v", "-test.run", "^"+t.Name()+"$")
	command.Env = append(os.Environ(), "IS_ALONE=1")
	out, err := command.CombinedOutput()
	if t.Logf("%s", out); err != nil {
		t.Fatal(err)
	}
}

// megabytes reads one of the kernel's counts of this process's memory.
func megabytes(t *testing.T, name string) int {
	status, err := os.ReadFile("/proc/self/status")
	if err != nil {
		t.Fatal(err)
	}
	kilobytes, _ := strconv.Atoi(string(regexp.MustCompile(name + `:\s*(\d+) kB`).FindSubmatch(status)[1]))
	return kilobytes * 1024 / 1_000_000
}

func expectLittleResident(t *testing.T) {
	t.Helper()
	idle := megabytes(t, "VmRSS")
	t.Logf("%d MB is resident, after a peak of %d MB", idle, megabytes(t, "VmHWM"))
	if idle >= 200 {
		t.Error("that's too much")
	}
}

// mugADay orders mugs that none of the stores has. Each store gets one a day.
func mugADay(mugs int64, stores, days int) Request {
	request := Request{Order: Order{march(1), march(5), []Line{{"mug", mugs, ""}}}}
	for s := range stores {
		store := fmt.Sprint("store", s)
		request.Rates = append(request.Rates, Rate{store, "ground", int64(600 + 7*s), int64(1 + s%5)})
		for day := range days {
			request.Receipts = append(request.Receipts, Receipt{store, "mug", 1, march(1 + day)})
		}
	}
	return request
}

func TestThirtyLargeCallsLeaveLittleResident(t *testing.T) {
	inNewProcess(t, func() {
		request := mugADay(10_000, 65, 365)
		first := checkedPlan(t, request)
		if len(first.Waiting) > 0 {
			t.Errorf("%v waits", first.Waiting)
		}
		for range 29 {
			if plan, err := PlanOrder(request); err != nil || !reflect.DeepEqual(plan, first) {
				t.Fatalf("the plan changed: %v", err)
			}
		}
		expectLittleResident(t)
	})
}
