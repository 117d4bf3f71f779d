// Planorder reads a sourcing.Request as JSON from standard input, and prints its plan.
// It stands in for the order service, which would go on to reserve the stock and tell the customer.
package main

import (
	"bytes"
	"encoding/hex"
	"encoding/json"
	"errors"
	"fmt"
	"io"
	"os"
	"strings"
	"unicode/utf16"
	"unicode/utf8"

	"sourcing"
)

func main() {
	if err := run(os.Stdin, os.Stdout); err != nil {
		fmt.Fprintln(os.Stderr, err)
		os.Exit(1)
	}
}

func run(in io.Reader, out io.Writer) error {
	var fields fieldChecker
	decoder := json.NewDecoder(io.TeeReader(&checkedReader{in: in}, &fields))
	decoder.DisallowUnknownFields() // A misspelled "Protected" would otherwise protect nothing.
	var request sourcing.Request
	if err := decoder.Decode(&request); err != nil {
		return fmt.Errorf("can't read the request: %w", err)
	}
	// A stray "}" would otherwise end the request early, and drop the rest of it.
	if _, err := decoder.Token(); err != io.EOF {
		return errors.New("can't read the request: more text follows it")
	}
	if fields.fault != nil {
		return fmt.Errorf("can't read the request: %w", fields.fault)
	}

	plan, err := sourcing.PlanOrder(request)
	if err != nil {
		return err
	}
	_, err = io.WriteString(out, describe(plan, request.Order.ShipsOn))
	return err
}

// A checkedReader fails if the JSON that passes through it is badly encoded. A read may end inside a
// character or an escape, but neither goes on past a quote, so what follows the last one is checked later.
type checkedReader struct {
	in        io.Reader
	unchecked bytes.Buffer
}

func (r *checkedReader) Read(p []byte) (int, error) {
	n, err := r.in.Read(p[:min(len(p), 64<<10)]) // Small reads keep the copy small.
	r.unchecked.Write(p[:n])
	ready := 0
	if err == io.EOF {
		ready = r.unchecked.Len()
	} else if quote := bytes.LastIndexByte(p[:n], '"'); quote >= 0 {
		ready = r.unchecked.Len() - len(p[quote+1:n])
	}
	if err := checkEncoding(r.unchecked.Next(ready)); err != nil {
		return 0, err
	}
	return n, err
}

// checkEncoding refuses the bytes and escapes that name no character. The JSON decoder reads them
// all as U+FFFD, which would make different names equal.
func checkEncoding(input []byte) error {
	if !utf8.Valid(input) {
		return errors.New("it isn't UTF-8")
	}
	for {
		at := bytes.IndexByte(input, '\\')
		if at < 0 {
			return nil
		}
		first, rest := cutEscape(input[at:])
		if utf16.IsSurrogate(first) {
			var second rune
			second, rest = cutEscape(rest)
			if utf16.DecodeRune(first, second) == utf8.RuneError {
				return fmt.Errorf(`\u%04x is only half of a surrogate pair`, first)
			}
		}
		input = rest
	}
}

// cutEscape returns the number in the \uXXXX that text starts with, and what follows it. Anything
// else is taken for a short escape such as \\, whose number is 0.
func cutEscape(text []byte) (number rune, rest []byte) {
	if len(text) >= 6 && string(text[:2]) == `\u` {
		var unit [2]byte
		if _, err := hex.Decode(unit[:], text[2:6]); err == nil {
			return rune(unit[0])<<8 | rune(unit[1]), text[6:]
		}
	}
	return 0, text[min(2, len(text)):]
}

func describe(plan sourcing.Plan, shipsOn sourcing.Date) string {
	var text strings.Builder
	for _, s := range plan.Shipments {
		leaving := ""
		if s.Leaves != shipsOn {
			leaving = fmt.Sprintf("leaving %s, ", s.Leaves)
		}
		timing := "on time"
		if s.DaysLate > 0 {
			timing = fmt.Sprintf("%d day(s) late", s.DaysLate)
		}
		fmt.Fprintf(&text, "%s by %s for %d, %sarriving %s, %s\n", s.Location, s.Service, s.Cost, leaving, s.Arrives, timing)
		text.WriteString(list(s.Items))
	}
	if len(plan.Waiting) > 0 {
		text.WriteString("waiting\n" + list(plan.Waiting))
	}
	return text.String() + fmt.Sprintf("shipping costs %d (%s)\n", plan.Cost, plan.Outcome)
}

func list(items []sourcing.Item) string {
	var text strings.Builder
	for _, item := range items {
		fmt.Fprintf(&text, "  line %d: %d x %s\n", item.Line, item.Quantity, item.SKU)
	}
	return text.String()
}
