package main

import (
	"strings"
	"testing"
)

func TestAMissingNumberCannotBeRead(t *testing.T) {
	const stock = `"Stock": [{"Location": "leeds", "SKU": "mug", "OnHand": 9}, {"Location": "york", "SKU": "mug", "OnHand": 9}]`
	for _, fault := range []struct{ old, new, reason string }{
		{`"Cost": 900, "TransitDays": 4`, `"Cost": null`, "Rates[1].Cost is null"},
		{`"Cost": 900, `, "", "Rates[1].Cost is missing"},
		{`900, "TransitDays": 4`, "900", "Rates[1].TransitDays is missing"},
		{`"OnHand": 9`, `"OnHand": 9, "Protected": null`, "Stock[0].Protected is null"},
		{`"Stock"`, `"RateCeiling": null, "Stock"`, "RateCeiling is null"},
		{`9}]`, `9}, {"Location": "leeds", "SKU": "pot"}]`, "Stock[2].OnHand is missing"},
		{`9}]`, `9}, null]`, "Stock[2].OnHand is missing"},
	} {
		expectEnding(t, strings.Replace(fourMugs(groundRates, stock), fault.old, fault.new, 1), unreadable(fault.reason))
	}
}

func TestAWrittenZeroAndANullListAreRead(t *testing.T) {
	expectEnding(t, fourMugs(
		strings.Replace(groundRates, `900, "TransitDays": 4`, `0, "TransitDays": 0`, 1),
		`"Stock": [{"Location": "leeds", "SKU": "mug", "OnHand": 0}, {"Location": "york", "SKU": "mug", "OnHand": 9}]`,
		`"Receipts": null`,
	), ending{stdout: `york by ground for 0, arriving 2027-03-01, on time
  line 0: 4 x mug
shipping costs 0 (best)
`})
}
