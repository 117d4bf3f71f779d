package main

import (
	"encoding/json"
	"io"
	"strings"
	"testing"
)

func TestTheSampleOrder(t *testing.T) {
	const want = `leeds by ground for 600, arriving 2027-03-04, on time
  line 2: 3 x shirt
depot by express for 1200, arriving 2027-03-03, on time
  line 0: 1 x jacket
  line 1: 1 x trousers
perth by ground for 700, arriving 2027-03-06, 2 day(s) late
  line 3: 1 x tie
waiting
  line 3: 1 x tie
shipping costs 2500 (best)
`
	var out strings.Builder
	if err := run(strings.NewReader(sampleOrder), &out); err != nil || out.String() != want {
		t.Fatalf("got %v, and:\n%s", err, out.String())
	}
}

func TestAFaultyRequestPrintsNoPlan(t *testing.T) {
	for _, fault := range []struct{ old, new, message string }{
		{`"Protected"`, `"Protect"`, `unknown field "Protect"`},
		{"2027-03-04", "2027-02-30", "day out of range"},
		{`"Quantity": 3`, `"Quantity": 0`, "the quantity on line 2 must be at least 1"},
		{"],\n  \"Rates\"", "]},\n  \"Rates\"", "more text follows it"},
	} {
		var out strings.Builder
		err := run(strings.NewReader(strings.Replace(sampleOrder, fault.old, fault.new, 1)), &out)
		if err == nil || !strings.Contains(err.Error(), fault.message) || out.Len() > 0 {
			t.Errorf("with %s, got %v and %q", fault.new, err, out.String())
		}
	}
}

func TestAFaultyReceiptPrintsNoPlan(t *testing.T) {
	for _, fault := range []struct{ old, new, message string }{
		{`"ReadyOn"`, `"Ready"`, `unknown field "Ready"`},
		{"2027-03-10", "2027-02-30", "day out of range"},
		{`, "ReadyOn": "2027-03-10"`, "", "ReadyOn for mug at leeds is 0000-00-00"},
		{`"mug", "Quantity": 10`, `"pot\udce9", "Quantity": 10`, "half of a surrogate pair"},
		{`"mug", "Quantity": 10, "ReadyOn": "2027-03-10"`, `"pot", "ReadyOn": "soon"`, "can't read the request"},
	} {
		got := runCommand(t, strings.Replace(sampleReceipts, fault.old, fault.new, 1))
		if got.code != 1 || got.stdout != "" || !strings.Contains(got.stderr, fault.message) {
			t.Errorf("with %s, got %#v", fault.new, got)
		}
	}
}

func TestABackOrderKeepsToTheCeiling(t *testing.T) {
	want := ending{stdout: `leeds by ground for 600, arriving 2027-03-05, on time
  line 0: 3 x mug
leeds by express for 1200, leaving 2027-03-10, arriving 2027-03-12, 7 day(s) late
  line 0: 1 x mug
shipping costs 1800 (best)
`}
	expectEnding(t, sampleCeiling, want)
}

func TestANegativeCeilingPrintsNoPlan(t *testing.T) {
	want := ending{code: 1, stderr: "sourcing: invalid request: the rate ceiling is negative\n"}
	expectEnding(t, strings.Replace(sampleCeiling, `"RateCeiling": 1200`, `"RateCeiling": -1`, 1), want)
}

func TestOnlyOneWholeJSONValueGetsAPlan(t *testing.T) {
	for at := range len(sampleOrder) + 1 {
		for _, stray := range []string{"{", "}", "]", "}}", ",", `"`, "x", "{}", sampleOrder} {
			input := sampleOrder[:at] + stray + sampleOrder[at:]
			if !json.Valid([]byte(input)) && run(strings.NewReader(input), io.Discard) == nil {
				t.Errorf("got a plan with %.9q at byte %d", stray, at)
			}
		}
	}
}

func TestAnUnsetDatePrintsNoPlan(t *testing.T) {
	for date, field := range map[string]string{
		"2027-03-01": "ShipsOn", "2027-03-05": "PromisedBy", "2027-03-10": "ReadyOn for mug at leeds",
	} {
		want := ending{code: 1, stderr: "sourcing: invalid request: " + field + " is before the year 2000\n"}
		expectEnding(t, strings.Replace(sampleReceipts, date, "0001-01-01", 1), want)
	}
}

func TestTheDecodersFaultComesFirstAndThenTextThatFollows(t *testing.T) {
	const stock = `"Stock": [{"Location": "leeds", "SKU": "mug", "OnHand": 9}]`
	const twice = `"SplitCost": -1, "SplitCost": -1`
	expectEnding(t, fourMugs(groundRates, stock, twice), unreadable("SplitCost is given twice"))
	expectEnding(t, fourMugs(groundRates, stock, twice)+"{}", unreadable("more text follows it"))
	expectEnding(t, fourMugs(groundRates, stock, twice, `"Gift": true`)+"{}", unreadable(`json: unknown field "Gift"`))
}

func TestAnEmptyOrderGetsAPlanButEmptyInputDoesNot(t *testing.T) {
	const noLines = `{"Order": {"ShipsOn": "2027-03-01", "PromisedBy": "2027-03-05", "Lines": []}, ` + groundRates + "}"
	expectEnding(t, noLines, ending{stdout: "shipping costs 0 (best)\n"})
	expectEnding(t, "", unreadable("EOF"))
}
