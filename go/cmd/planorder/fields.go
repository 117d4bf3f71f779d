package main

import (
	"bytes"
	"encoding/json"
	"fmt"
	"reflect"
	"slices"
	"strings"

	"sourcing"
)

// A field is a key that an object may have. `inner` has the fields of its value, or of its rows.
type field struct {
	name                 []byte
	isNumber, isRequired bool
	inner                []field
}

// The library can't tell that one of these was left out, since 0 is a real count, price or transit time.
var required = []string{"OnHand", "Cost", "TransitDays"}

var requestFields = fieldsOf(reflect.TypeFor[sourcing.Request]())

func fieldsOf(t reflect.Type) (fields []field) {
	if t.Kind() == reflect.Slice {
		t = t.Elem()
	}
	if t.Kind() != reflect.Struct {
		return nil
	}
	for _, f := range reflect.VisibleFields(t) {
		fields = append(fields, field{
			name:       []byte(f.Name),
			isNumber:   reflect.Zero(f.Type).CanInt(),
			isRequired: slices.Contains(required, f.Name),
			inner:      fieldsOf(f.Type),
		})
	}
	return fields
}

// A fieldChecker finds the faults that the JSON decoder lets through: a field that's given twice,
// and a number that's null or missing.
//
// The request is written to it as it's read, so it keeps no copy of a large snapshot. It leaves the
// syntax to the decoder, and its fault only means anything once the decoder has found none.
type fieldChecker struct {
	fault error
	open  []level // The objects and lists that it's inside, from the outermost.

	lastString            []byte // With its quotes and escapes.
	isInString, isEscaped bool
}

// A level is an object or a list.
type level struct {
	isList bool
	fields []field
	given  uint64 // A bit for each of the fields that the object has had.
	at     int    // The row or the field that's being read. It's -1 if that's no field.
}

func (c *fieldChecker) Write(text []byte) (int, error) {
	for _, b := range text {
		switch {
		case c.isInString:
			c.lastString = append(c.lastString, b)
			c.isInString = b != '"' || c.isEscaped
			c.isEscaped = b == '\\' && !c.isEscaped
		case b == '"':
			c.lastString, c.isInString = append(c.lastString[:0], b), true
		case b == '{' || b == '[':
			c.enter(b == '[')
		case len(c.open) == 0:
		case b == '}' || b == ']':
			c.leave()
		case b == ',' && c.top().isList:
			c.top().at++
		case b == ':':
			c.beginField()
		case b == 'n': // Outside a string, only null has this letter.
			c.checkNull()
		}
	}
	return len(text), nil
}

func (c *fieldChecker) top() *level { return &c.open[len(c.open)-1] }

func (c *fieldChecker) enter(isList bool) {
	next := level{isList: isList}
	if !isList {
		next.at = -1
	}
	if len(c.open) == 0 {
		next.fields = requestFields
	} else if outer := c.top(); outer.isList {
		next.fields = outer.fields
	} else if outer.at >= 0 {
		next.fields = outer.fields[outer.at].inner
	}
	c.open = append(c.open, next)
}

func (c *fieldChecker) leave() {
	if object := c.top(); !object.isList {
		for at, f := range object.fields {
			if f.isRequired && object.given&(1<<at) == 0 {
				object.at = at
				c.refuse("is missing")
			}
		}
	}
	c.open = c.open[:len(c.open)-1]
}

func (c *fieldChecker) checkNull() {
	if outer := c.top(); outer.isList {
		// The decoder reads a null row as one with no fields.
		c.enter(false)
		c.leave()
	} else if outer.at >= 0 && outer.fields[outer.at].isNumber {
		c.refuse("is null")
	}
}

// beginField matches a key to a field as the decoder does: by its text, in any case.
func (c *fieldChecker) beginField() {
	key := bytes.Trim(c.lastString, `"`)
	if bytes.IndexByte(key, '\\') >= 0 {
		var unescaped string
		_ = json.Unmarshal(c.lastString, &unescaped) // The decoder refuses a bad escape.
		key = []byte(unescaped)
	}

	object := c.top()
	object.at = slices.IndexFunc(object.fields, func(f field) bool { return bytes.EqualFold(f.name, key) })
	if object.at < 0 {
		return
	}
	if object.given&(1<<object.at) != 0 {
		c.refuse("is given twice")
	}
	object.given |= 1 << object.at
}

// refuse keeps the first fault, and says where it is, as in "Stock[2].OnHand".
func (c *fieldChecker) refuse(reason string) {
	if c.fault != nil {
		return
	}
	var path strings.Builder
	for _, l := range c.open {
		if l.isList {
			fmt.Fprintf(&path, "[%d]", l.at)
		} else if l.at >= 0 {
			fmt.Fprintf(&path, ".%s", l.fields[l.at].name)
		}
	}
	c.fault = fmt.Errorf("%s %s", strings.TrimPrefix(path.String(), "."), reason)
}
