package main

// These tests spoil each field of a request in turn. They find the fields by marshaling a Request,
// so one that's added later is covered too.

import (
	"bytes"
	"encoding/json"
	"fmt"
	"maps"
	"math/rand/v2"
	"slices"
	"strings"
	"testing"
	"unicode"

	"sourcing"
)

// An object is a JSON object that can hold a key more than once. A list is an []any.
type object []member

type member struct {
	name  string
	value any
}

// fullRequest has names that look like JSON, and a row and a receipt for a product that wasn't ordered.
func fullRequest(t *testing.T) any {
	const mug, leeds, york = `mug", "SKU": null, "`, `leeds\`, `}]:{[york`
	day := func(day int) sourcing.Date { return sourcing.Date{Year: 2027, Month: 3, Day: day} }
	text, err := json.Marshal(sourcing.Request{
		Order: sourcing.Order{ShipsOn: day(1), PromisedBy: day(5), Lines: []sourcing.Line{
			{SKU: mug, Quantity: 4}, {SKU: mug, Quantity: 3, Set: "Set"},
		}},
		Stock: []sourcing.Stock{
			{Location: leeds, SKU: mug, OnHand: 5, Protected: 2}, {Location: leeds, SKU: "pot", OnHand: 9, Protected: 1},
		},
		Rates: []sourcing.Rate{
			{Location: leeds, Service: "Cost", Cost: 600, TransitDays: 4}, {Location: york, Service: "null", Cost: 900, TransitDays: 3},
		},
		Receipts: []sourcing.Receipt{
			{Location: york, SKU: mug, Quantity: 2, ReadyOn: day(9)}, {Location: york, SKU: "pot", Quantity: 1, ReadyOn: day(2)},
		},
		SplitCost: 100, RateCeiling: 1000, SearchSteps: 10_000,
	})
	var request any
	if err != nil || json.Unmarshal(text, &request) != nil {
		t.Fatal(err)
	}
	return withObjects(request)
}

func withObjects(value any) any {
	switch value := value.(type) {
	case map[string]any:
		var members object
		for _, name := range slices.Sorted(maps.Keys(value)) {
			members = append(members, member{name, withObjects(value[name])})
		}
		return members
	case []any:
		for i := range value {
			value[i] = withObjects(value[i])
		}
	}
	return value
}

// A spot is one field of a request. `with` returns the request with these members in the field's place.
type spot struct {
	member
	path string
	with func(...member) any
}

func spotsIn(value any, path string, rebuild func(any) any) (spots []spot) {
	switch value := value.(type) {
	case object:
		for i, m := range value {
			s := spot{m, strings.TrimPrefix(path+"."+m.name, "."), func(members ...member) any {
				return rebuild(slices.Concat(value[:i], members, value[i+1:]))
			}}
			spots = append(append(spots, s), spotsIn(m.value, s.path, func(v any) any { return s.with(member{m.name, v}) })...)
		}
	case []any:
		for i, row := range value {
			spots = append(spots, spotsIn(row, fmt.Sprintf("%s[%d]", path, i), func(v any) any {
				return rebuild(slices.Concat(value[:i], []any{v}, value[i+1:]))
			})...)
		}
	}
	return spots
}

func everySpot(t *testing.T) []spot {
	return spotsIn(fullRequest(t), "", func(request any) any { return request })
}

// write shuffles each object's members, and spells each letter of a key in any case, with or without an escape.
func write(rng *rand.Rand, value any) string {
	var parts []string
	switch value := value.(type) {
	case object:
		for _, i := range rng.Perm(len(value)) {
			var key strings.Builder
			for _, letter := range value[i].name {
				for range rng.IntN(3) {
					letter = unicode.SimpleFold(letter)
				}
				fmt.Fprintf(&key, []string{"%c", "%c", "%c", `\u%04x`}[rng.IntN(4)], letter)
			}
			parts = append(parts, `"`+key.String()+`" :`+write(rng, value[i].value))
		}
		return "{" + strings.Join(parts, ",\n") + "}"
	case []any:
		for _, row := range value {
			parts = append(parts, write(rng, row))
		}
		return "[" + strings.Join(parts, ", ") + "]"
	}
	text, _ := json.Marshal(value)
	return string(text)
}

// answerTo returns the plan or the error for a request, which mustn't depend on how it's written or delivered.
func answerTo(t *testing.T, request any) string {
	t.Helper()
	rng, answers := rand.New(rand.NewPCG(1, 0)), map[string]bool{}
	for range 10 {
		for _, in := range readersOf(write(rng, request)) {
			var out bytes.Buffer
			if err := run(in, &out); err != nil {
				out.WriteString(err.Error())
			}
			answers[out.String()] = true
		}
	}
	return strings.Join(slices.Sorted(maps.Keys(answers)), " or ")
}

func TestARequestIsReadHoweverItsKeysAreSpelled(t *testing.T) {
	const want = `leeds\ by Cost for 600, arriving 2027-03-05, on time
  line 1: 3 x mug", "SKU": null, "
}]:{[york by null for 900, leaving 2027-03-09, arriving 2027-03-12, 7 day(s) late
  line 0: 2 x mug", "SKU": null, "
waiting
  line 0: 2 x mug", "SKU": null, "
shipping costs 1500 (best)
`
	if got := answerTo(t, fullRequest(t)); got != want {
		t.Errorf("got %s", got)
	}
}

func TestNoFieldCanBeGivenTwice(t *testing.T) {
	for _, s := range everySpot(t) {
		seconds := []member{s.member}
		if _, isNumber := s.value.(float64); isNumber {
			seconds = append(seconds, member{s.name, 0})
		} else {
			seconds = append(seconds, member{s.name, nil})
		}
		for _, second := range seconds {
			if got := answerTo(t, s.with(s.member, second)); got != "can't read the request: "+s.path+" is given twice" {
				t.Errorf("with %s given again as %v, got %q", s.path, second.value, got)
			}
		}
	}
}

func TestNoNumberCanBeNull(t *testing.T) {
	for _, s := range everySpot(t) {
		if _, isNumber := s.value.(float64); !isNumber {
			continue
		}
		if got := answerTo(t, s.with(member{s.name, nil})); got != "can't read the request: "+s.path+" is null" {
			t.Errorf("with %s null, got %q", s.path, got)
		}
	}
}

// A number may only be left out if 0 then means "none" or "the default", or is refused by the library.
func TestNoCountPriceOrTransitTimeIsMadeUp(t *testing.T) {
	mayBeLeftOut := []string{"Protected", "Quantity", "SplitCost", "RateCeiling", "SearchSteps"}
	for _, s := range everySpot(t) {
		if _, isNumber := s.value.(float64); !isNumber {
			continue
		}
		withZero := answerTo(t, s.with(member{s.name, 0}))
		if strings.Contains(withZero, "can't read") {
			t.Errorf("with %s 0, got %q", s.path, withZero)
		}
		want := "can't read the request: " + s.path + " is missing"
		if slices.Contains(mayBeLeftOut, s.name) {
			want = withZero
		}
		if got := answerTo(t, s.with()); got != want {
			t.Errorf("without %s, got %q, want %q", s.path, got, want)
		}
	}
}

func TestWhatIsNotANumberMayBeNullOrLeftOut(t *testing.T) {
	for _, s := range everySpot(t) {
		if _, isNumber := s.value.(float64); isNumber {
			continue
		}
		leftOut, null := answerTo(t, s.with()), answerTo(t, s.with(member{s.name, nil}))
		if null != leftOut || strings.Contains(leftOut, "can't read") {
			t.Errorf("without %s, got %q, and with it null, %q", s.path, leftOut, null)
		}
	}
}

func TestANullRowIsARowWithNoFields(t *testing.T) {
	for _, s := range everySpot(t) {
		rows, isList := s.value.([]any)
		if !isList {
			continue
		}
		for at := range len(rows) + 1 {
			answerWith := func(row any) string {
				return answerTo(t, s.with(member{s.name, slices.Insert(slices.Clone(rows), at, row)}))
			}
			if null, empty := answerWith(nil), answerWith(object{}); null != empty {
				t.Errorf("with %s[%d] null, got %q, want %q", s.path, at, null, empty)
			}
		}
	}
}
