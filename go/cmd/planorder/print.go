package main

import (
	"fmt"
	"strings"

	"sourcing"
)

func describe(plan sourcing.Plan, shipsOn sourcing.Date) string {
	var text strings.Builder
	for _, s := range plan.Shipments {
		leaving := ""
		if s.Leaves != shipsOn {
			leaving = fmt.Sprintf("leaving %s, ", s.Leaves)
		}
		timing := "on time"
		if s.DaysLate > 0 {
			timing = fmt.Sprintf("%d day(s) late", s.DaysLate)
		}
		fmt.Fprintf(&text, "%s by %s for %d, %sarriving %s, %s\n", s.Location, s.Service, s.Cost, leaving, s.Arrives, timing)
		text.WriteString(list(s.Items))
	}
	if len(plan.Waiting) > 0 {
		text.WriteString("waiting\n" + list(plan.Waiting))
	}
	return text.String() + fmt.Sprintf("shipping costs %d (%s)\n", plan.Cost, plan.Outcome)
}

func list(items []sourcing.Item) string {
	var text strings.Builder
	for _, item := range items {
		fmt.Fprintf(&text, "  line %d: %d x %s\n", item.Line, item.Quantity, item.SKU)
	}
	return text.String()
}
