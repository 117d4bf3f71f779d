// Planorder reads a sourcing.Request as JSON from standard input, and prints its plan.
// It stands in for the order service, which would go on to reserve the stock and tell the customer.
package main

import (
	"fmt"
	"io"
	"os"

	"sourcing"
)

func main() {
	if err := run(os.Stdin, os.Stdout); err != nil {
		fmt.Fprintln(os.Stderr, err)
		os.Exit(1)
	}
}

func run(in io.Reader, out io.Writer) error {
	request, err := readRequest(in)
	if err != nil {
		return fmt.Errorf("can't read the request: %w", err)
	}
	plan, err := sourcing.PlanOrder(request)
	if err != nil {
		return err
	}
	_, err = io.WriteString(out, describe(plan, request.Order.ShipsOn))
	return err
}
