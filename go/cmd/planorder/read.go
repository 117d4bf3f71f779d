package main

import (
	"encoding/json"
	"errors"
	"io"

	"sourcing"
)

// readRequest decodes one request, and refuses any input that the decoder alone would have to guess at.
func readRequest(in io.Reader) (sourcing.Request, error) {
	var fields fieldChecker
	decoder := json.NewDecoder(io.TeeReader(&checkedReader{in: in}, &fields))
	decoder.DisallowUnknownFields() // A misspelled "Protected" would otherwise protect nothing.
	var request sourcing.Request
	if err := decoder.Decode(&request); err != nil {
		return sourcing.Request{}, err
	}
	// A stray "}" would otherwise end the request early, and drop the rest of it.
	if _, err := decoder.Token(); err != io.EOF {
		return sourcing.Request{}, errors.New("more text follows it")
	}
	return request, fields.fault
}
