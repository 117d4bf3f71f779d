package main

import (
	"strings"
	"testing"
)

func TestAListThatIsGivenTwiceCannotBeRead(t *testing.T) {
	const york, leeds = `[{"Location": "york", "SKU": "mug", "OnHand": 12, "Protected": 8}]`, `[{"Location": "leeds", "SKU": "mug", "OnHand": 5}]`
	for _, c := range []struct{ first, second, list string }{
		{`"Stock": [{"Location": "york", "SKU": "mug", "OnHand": 9}]`, `"Stock": [{"Location": "leeds", "SKU": "mug"}]`, "Stock"},
		{`"Stock": ` + york, `"Stock": ` + leeds, "Stock"},
		{`"Stock": ` + york, `"\u017ftock": ` + leeds, "Stock"},
		{
			`"Receipts": [{"Location": "york", "SKU": "mug", "Quantity": 9, "ReadyOn": "2027-03-01"}]`,
			`"Receipts": [{"Location": "leeds", "SKU": "mug", "Quantity": 9}]`, "Receipts",
		},
	} {
		expectEnding(t, fourMugs(groundRates, c.first, c.second), unreadable(c.list+" is given twice"))
	}
}

func TestProtectedStockIsReadOnlyIfItIsGivenOnce(t *testing.T) {
	rowWith := func(fields string) string {
		return fourMugs(groundRates, `"Stock": [{"Location": "leeds", "SKU": "mug", "OnHand": 9, `+fields+`}]`)
	}
	for _, again := range []string{`"Protected": 0`, `"protected": 0`, `"\u0050rotected": 0`, `"Protected": 8`} {
		expectEnding(t, rowWith(`"Protected": 8, `+again), unreadable("Stock[0].Protected is given twice"))
	}
	expectEnding(t, rowWith(`"protected": 8`), ending{stdout: `leeds by ground for 600, arriving 2027-03-05, on time
  line 0: 1 x mug
waiting
  line 0: 3 x mug
shipping costs 600 (best)
`})
}

func TestAMissingNumberCannotBeRead(t *testing.T) {
	const stock = `"Stock": [{"Location": "leeds", "SKU": "mug", "OnHand": 9}, {"Location": "york", "SKU": "mug", "OnHand": 9}]`
	for _, fault := range []struct{ old, new, reason string }{
		{`"Cost": 900, "TransitDays": 4`, `"Cost": null`, "Rates[1].Cost is null"},
		{`"Cost": 900, `, "", "Rates[1].Cost is missing"},
		{`900, "TransitDays": 4`, "900", "Rates[1].TransitDays is missing"},
		{`"OnHand": 9`, `"OnHand": 9, "Protected": null`, "Stock[0].Protected is null"},
		{`"Stock"`, `"RateCeiling": null, "Stock"`, "RateCeiling is null"},
		{`9}]`, `9}, {"Location": "leeds", "SKU": "pot"}]`, "Stock[2].OnHand is missing"},
		{`9}]`, `9}, null]`, "Stock[2].OnHand is missing"},
	} {
		expectEnding(t, strings.Replace(fourMugs(groundRates, stock), fault.old, fault.new, 1), unreadable(fault.reason))
	}
}

func TestAWrittenZeroAndANullListAreRead(t *testing.T) {
	expectEnding(t, fourMugs(
		strings.Replace(groundRates, `900, "TransitDays": 4`, `0, "TransitDays": 0`, 1),
		`"Stock": [{"Location": "leeds", "SKU": "mug", "OnHand": 0}, {"Location": "york", "SKU": "mug", "OnHand": 9}]`,
		`"Receipts": null`,
	), ending{stdout: `york by ground for 0, arriving 2027-03-01, on time
  line 0: 4 x mug
shipping costs 0 (best)
`})
}
