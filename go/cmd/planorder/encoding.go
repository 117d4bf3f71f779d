package main

import (
	"bytes"
	"encoding/hex"
	"errors"
	"fmt"
	"io"
	"unicode/utf16"
	"unicode/utf8"
)

// A checkedReader fails if the JSON that passes through it is badly encoded. A read may end inside a
// character or an escape, but neither goes on past a quote, so what follows the last one is checked later.
type checkedReader struct {
	in        io.Reader
	unchecked bytes.Buffer
}

func (r *checkedReader) Read(p []byte) (int, error) {
	n, err := r.in.Read(p[:min(len(p), 64<<10)]) // Small reads keep the copy small.
	r.unchecked.Write(p[:n])
	ready := 0
	if err == io.EOF {
		ready = r.unchecked.Len()
	} else if quote := bytes.LastIndexByte(p[:n], '"'); quote >= 0 {
		ready = r.unchecked.Len() - len(p[quote+1:n])
	}
	if err := checkEncoding(r.unchecked.Next(ready)); err != nil {
		return 0, err
	}
	return n, err
}

// checkEncoding refuses the bytes and escapes that name no character. The JSON decoder reads them
// all as U+FFFD, which would make different names equal.
func checkEncoding(input []byte) error {
	if !utf8.Valid(input) {
		return errors.New("it isn't UTF-8")
	}
	for {
		at := bytes.IndexByte(input, '\\')
		if at < 0 {
			return nil
		}
		first, rest := cutEscape(input[at:])
		if utf16.IsSurrogate(first) {
			var second rune
			second, rest = cutEscape(rest)
			if utf16.DecodeRune(first, second) == utf8.RuneError {
				return fmt.Errorf(`\u%04x is only half of a surrogate pair`, first)
			}
		}
		input = rest
	}
}

// cutEscape returns the number in the \uXXXX that text starts with, and what follows it. Anything
// else is taken for a short escape such as \\, whose number is 0.
func cutEscape(text []byte) (number rune, rest []byte) {
	if len(text) >= 6 && string(text[:2]) == `\u` {
		var unit [2]byte
		if _, err := hex.Decode(unit[:], text[2:6]); err == nil {
			return rune(unit[0])<<8 | rune(unit[1]), text[6:]
		}
	}
	return 0, text[min(2, len(text)):]
}
