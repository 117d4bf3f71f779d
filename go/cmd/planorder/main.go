// Planorder reads a sourcing.Request as JSON from standard input, and prints its plan.
// It stands in for the order service, which would go on to reserve the stock and tell the customer.
package main

import (
	"encoding/json"
	"errors"
	"fmt"
	"io"
	"os"
	"strings"

	"sourcing"
)

func main() {
	if err := run(os.Stdin, os.Stdout); err != nil {
		fmt.Fprintln(os.Stderr, err)
		os.Exit(1)
	}
}

func run(in io.Reader, out io.Writer) error {
	decoder := json.NewDecoder(in)
	decoder.DisallowUnknownFields() // A misspelled "Protected" would otherwise protect nothing.
	var request sourcing.Request
	if err := decoder.Decode(&request); err != nil {
		return fmt.Errorf("can't read the request: %w", err)
	}
	// A stray "}" would otherwise end the request early, and drop the rest of it.
	if _, err := decoder.Token(); err != io.EOF {
		return errors.New("can't read the request: more text follows it")
	}

	plan, err := sourcing.PlanOrder(request)
	if err != nil {
		return err
	}
	_, err = io.WriteString(out, describe(plan))
	return err
}

func describe(plan sourcing.Plan) string {
	var text strings.Builder
	for _, s := range plan.Shipments {
		timing := "on time"
		if s.DaysLate > 0 {
			timing = fmt.Sprintf("%d day(s) late", s.DaysLate)
		}
		fmt.Fprintf(&text, "%s by %s for %d, arriving %s, %s\n", s.Location, s.Service, s.Cost, s.Arrives, timing)
		text.WriteString(list(s.Items))
	}
	if len(plan.Waiting) > 0 {
		text.WriteString("waiting\n" + list(plan.Waiting))
	}
	return text.String() + fmt.Sprintf("shipping costs %d (%s)\n", plan.Cost, plan.Outcome)
}

func list(items []sourcing.Item) string {
	var text strings.Builder
	for _, item := range items {
		fmt.Fprintf(&text, "  line %d: %d x %s\n", item.Line, item.Quantity, item.SKU)
	}
	return text.String()
}
