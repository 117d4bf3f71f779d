package main

// Ways to run planorder, and the requests that several files of tests use.

import (
	_ "embed"
	"io"
	"os"
	"os/exec"
	"strings"
	"testing"
	"testing/iotest"
)

// With this set, the test binary acts as planorder, so that a test can see how it exits.
const actAsCommand = "PLANORDER_TEST_RUNS_MAIN"

func TestMain(m *testing.M) {
	if os.Getenv(actAsCommand) != "" {
		main()
		return
	}
	m.Run()
}

type ending struct {
	code           int
	stdout, stderr string
}

func runCommand(t *testing.T, input string) ending {
	t.Helper()
	var stdout, stderr strings.Builder
	command := exec.Command(os.Args[0])
	command.Env = append(os.Environ(), actAsCommand+"=1")
	command.Stdin, command.Stdout, command.Stderr = strings.NewReader(input), &stdout, &stderr
	if err := command.Run(); command.ProcessState == nil {
		t.Fatal(err)
	}
	return ending{command.ProcessState.ExitCode(), stdout.String(), stderr.String()}
}

func expectEnding(t *testing.T, input string, want ending) {
	t.Helper()
	if got := runCommand(t, input); got != want {
		t.Errorf("for %s\ngot  %#v\nwant %#v", input, got, want)
	}
}

func unreadable(reason string) ending {
	return ending{code: 1, stderr: "can't read the request: " + reason + "\n"}
}

// readersOf gives the input in each way that it might arrive.
func readersOf(input string) []io.Reader {
	whole := func() io.Reader { return strings.NewReader(input) }
	return []io.Reader{whole(), iotest.OneByteReader(whole()), iotest.HalfReader(whole()), iotest.DataErrReader(whole())}
}

func isUnreadable(input string) bool {
	for _, in := range readersOf(input) {
		var out strings.Builder
		if err := run(in, &out); err == nil || !strings.HasPrefix(err.Error(), "can't read the request: ") || out.Len() > 0 {
			return false
		}
	}
	return true
}

//go:embed order.json
var sampleOrder string

//go:embed receipts.json
var sampleReceipts string

//go:embed ceiling.json
var sampleCeiling string

const groundRates = `"Rates": [
  {"Location": "leeds", "Service": "ground", "Cost": 600, "TransitDays": 4},
  {"Location": "york", "Service": "ground", "Cost": 900, "TransitDays": 4}]`

// fourMugs is a request for four mugs, with these other fields.
func fourMugs(fields ...string) string {
	const order = `"Order": {"ShipsOn": "2027-03-01", "PromisedBy": "2027-03-05", "Lines": [{"SKU": "mug", "Quantity": 4}]}`
	return "{" + order + ", " + strings.Join(fields, ", ") + "}"
}
