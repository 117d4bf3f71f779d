package main

import (
	"fmt"
	"os"
	"os/exec"
	"strings"
	"testing"
)

// With this set, the test binary acts as planorder, so that a test can see how it exits.
const actAsCommand = "PLANORDER_TEST_RUNS_MAIN"

func TestMain(m *testing.M) {
	if os.Getenv(actAsCommand) != "" {
		main()
		return
	}
	m.Run()
}

type ending struct {
	code           int
	stdout, stderr string
}

func runCommand(t *testing.T, input string) ending {
	t.Helper()
	var stdout, stderr strings.Builder
	command := exec.Command(os.Args[0])
	command.Env = append(os.Environ(), actAsCommand+"=1")
	command.Stdin, command.Stdout, command.Stderr = strings.NewReader(input), &stdout, &stderr
	if err := command.Run(); command.ProcessState == nil {
		t.Fatal(err)
	}
	return ending{command.ProcessState.ExitCode(), stdout.String(), stderr.String()}
}

// fourOf orders four of one product, where Leeds can spare three of another. The names go into the
// JSON just as they are.
func fourOf(ordered, stocked string) string {
	return fmt.Sprintf(`{
  "Order": {"ShipsOn": "2027-03-01", "PromisedBy": "2027-03-04", "Lines": [{"SKU": "%s", "Quantity": 4}]},
  "Stock": [{"Location": "leeds", "SKU": "%s", "OnHand": 5, "Protected": 2}],
  "Rates": [{"Location": "leeds", "Service": "ground", "Cost": 600, "TransitDays": 3}]
}`, ordered, stocked)
}

func threeShip(sku string) string {
	return fmt.Sprintf(`leeds by ground for 600, arriving 2027-03-04, on time
  line 0: 3 x %[1]s
waiting
  line 0: 1 x %[1]s
shipping costs 600 (best)
`, sku)
}

func allWait(sku string) string {
	return fmt.Sprintf("waiting\n  line 0: 4 x %s\nshipping costs 0 (best)\n", sku)
}

func TestBadlyEncodedInputCannotBeRead(t *testing.T) {
	const otherRow = `{"Location": "leeds", "SKU": "caf` + "\xe9" + `", "OnHand": 9}, `
	for _, c := range []struct{ input, reason string }{
		{fourOf("caf\xe9", "caf\xe8"), "it isn't UTF-8"},
		{fourOf(`caf\udce9`, `caf\udce8`), `\udce9 is only half of a surrogate pair`},
		{strings.Replace(fourOf("mug", "mug"), `"Stock": [`, `"Stock": [`+otherRow, 1), "it isn't UTF-8"},
	} {
		want := ending{code: 1, stderr: "can't read the request: " + c.reason + "\n"}
		if got := runCommand(t, c.input); got != want {
			t.Errorf("got  %#v\nwant %#v", got, want)
		}
	}
}

func TestValidTextIsPlanned(t *testing.T) {
	for _, c := range []struct{ ordered, stocked, plan string }{
		{"café", "cafè", allWait("café")},
		{`mug\ud83d\ude00`, "mug😀", threeShip("mug😀")},
		{"caf\ufffd", "caf\ufffd", threeShip("caf\ufffd")},
		{`a\\udce9`, `a\\udce9`, threeShip(`a\udce9`)},
	} {
		if got, want := runCommand(t, fourOf(c.ordered, c.stocked)), (ending{stdout: c.plan}); got != want {
			t.Errorf("got  %#v\nwant %#v", got, want)
		}
	}
}

func TestInputThatEndsInsideACharacterCannotBeRead(t *testing.T) {
	input := fourOf(`\\\u00e9\ud83d\ude00`, "é😀")
	for size := range len(input) {
		if !isUnreadable(input[:size]) {
			t.Errorf("%q was read", input[:size])
		}
	}
}
