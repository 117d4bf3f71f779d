package main

import (
	"strings"
	"testing"
)

const groundRates = `"Rates": [
  {"Location": "leeds", "Service": "ground", "Cost": 600, "TransitDays": 4},
  {"Location": "york", "Service": "ground", "Cost": 900, "TransitDays": 4}]`

// fourMugs is a request for four mugs, with these other fields.
func fourMugs(fields ...string) string {
	const order = `"Order": {"ShipsOn": "2027-03-01", "PromisedBy": "2027-03-05", "Lines": [{"SKU": "mug", "Quantity": 4}]}`
	return "{" + order + ", " + strings.Join(fields, ", ") + "}"
}

func expectEnding(t *testing.T, input string, want ending) {
	t.Helper()
	if got := runCommand(t, input); got != want {
		t.Errorf("for %s\ngot  %#v\nwant %#v", input, got, want)
	}
}

func unreadable(reason string) ending {
	return ending{code: 1, stderr: "can't read the request: " + reason + "\n"}
}

func TestAListThatIsGivenTwiceCannotBeRead(t *testing.T) {
	const york, leeds = `[{"Location": "york", "SKU": "mug", "OnHand": 12, "Protected": 8}]`, `[{"Location": "leeds", "SKU": "mug", "OnHand": 5}]`
	for _, c := range []struct{ first, second, list string }{
		{`"Stock": [{"Location": "york", "SKU": "mug", "OnHand": 9}]`, `"Stock": [{"Location": "leeds", "SKU": "mug"}]`, "Stock"},
		{`"Stock": ` + york, `"Stock": ` + leeds, "Stock"},
		{`"Stock": ` + york, `"\u017ftock": ` + leeds, "Stock"},
		{
			`"Receipts": [{"Location": "york", "SKU": "mug", "Quantity": 9, "ReadyOn": "2027-03-01"}]`,
			`"Receipts": [{"Location": "leeds", "SKU": "mug", "Quantity": 9}]`, "Receipts",
		},
	} {
		expectEnding(t, fourMugs(groundRates, c.first, c.second), unreadable(c.list+" is given twice"))
	}
}

func TestProtectedStockIsReadOnlyIfItIsGivenOnce(t *testing.T) {
	rowWith := func(fields string) string {
		return fourMugs(groundRates, `"Stock": [{"Location": "leeds", "SKU": "mug", "OnHand": 9, `+fields+`}]`)
	}
	for _, again := range []string{`"Protected": 0`, `"protected": 0`, `"\u0050rotected": 0`, `"Protected": 8`} {
		expectEnding(t, rowWith(`"Protected": 8, `+again), unreadable("Stock[0].Protected is given twice"))
	}
	expectEnding(t, rowWith(`"protected": 8`), ending{stdout: `leeds by ground for 600, arriving 2027-03-05, on time
  line 0: 1 x mug
waiting
  line 0: 3 x mug
shipping costs 600 (best)
`})
}
