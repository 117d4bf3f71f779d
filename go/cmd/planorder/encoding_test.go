package main

import (
	"fmt"
	"math/rand/v2"
	"slices"
	"strings"
	"testing"
	"unicode/utf16"
)

// fourOf orders four of one product, where Leeds can spare three of another. The names go into the
// JSON just as they are.
func fourOf(ordered, stocked string) string {
	return fmt.Sprintf(`{
  "Order": {"ShipsOn": "2027-03-01", "PromisedBy": "2027-03-04", "Lines": [{"SKU": "%s", "Quantity": 4}]},
  "Stock": [{"Location": "leeds", "SKU": "%s", "OnHand": 5, "Protected": 2}],
  "Rates": [{"Location": "leeds", "Service": "ground", "Cost": 600, "TransitDays": 3}]
}`, ordered, stocked)
}

func threeShip(sku string) string {
	return fmt.Sprintf(`leeds by ground for 600, arriving 2027-03-04, on time
  line 0: 3 x %[1]s
waiting
  line 0: 1 x %[1]s
shipping costs 600 (best)
`, sku)
}

func allWait(sku string) string {
	return fmt.Sprintf("waiting\n  line 0: 4 x %s\nshipping costs 0 (best)\n", sku)
}

func TestBadlyEncodedInputCannotBeRead(t *testing.T) {
	const otherRow = `{"Location": "leeds", "SKU": "caf` + "\xe9" + `", "OnHand": 9}, `
	for _, c := range []struct{ input, reason string }{
		{fourOf("caf\xe9", "caf\xe8"), "it isn't UTF-8"},
		{fourOf(`caf\udce9`, `caf\udce8`), `\udce9 is only half of a surrogate pair`},
		{strings.Replace(fourOf("mug", "mug"), `"Stock": [`, `"Stock": [`+otherRow, 1), "it isn't UTF-8"},
	} {
		expectEnding(t, c.input, unreadable(c.reason))
	}
}

func TestValidTextIsPlanned(t *testing.T) {
	for _, c := range []struct{ ordered, stocked, plan string }{
		{"café", "cafè", allWait("café")},
		{`mug\ud83d\ude00`, "mug😀", threeShip("mug😀")},
		{"caf\ufffd", "caf\ufffd", threeShip("caf\ufffd")},
		{`a\\udce9`, `a\\udce9`, threeShip(`a\udce9`)},
	} {
		expectEnding(t, fourOf(c.ordered, c.stocked), ending{stdout: c.plan})
	}
}

func TestInputThatEndsInsideACharacterCannotBeRead(t *testing.T) {
	input := fourOf(`\\\u00e9\ud83d\ude00`, "é😀")
	for size := range len(input) {
		if !isUnreadable(input[:size]) {
			t.Errorf("%q was read", input[:size])
		}
	}
}

// A spelling is part of a JSON string, with what it means in UTF-16. Bytes that aren't UTF-8 mean nil.
type spelling struct {
	json  string
	units []uint16
}

func unitsOf(text string) []uint16 { return utf16.Encode([]rune(text)) }

var spellings = []spelling{
	{"é", unitsOf("é")}, {`\u00e9`, unitsOf("é")}, {"è", unitsOf("è")}, {"É", unitsOf("É")},
	{"e\u0301", unitsOf("e\u0301")}, {" ", unitsOf(" ")}, {`\u0000`, unitsOf("\x00")},
	{"\ufffd", unitsOf("\ufffd")}, {`\ufffd`, unitsOf("\ufffd")}, {"😀", unitsOf("😀")}, {`\uD83D\uDE00`, unitsOf("😀")},
	{`\\`, unitsOf(`\`)}, {`\u005c`, unitsOf(`\`)}, {`\"`, unitsOf(`"`)}, {"udce9", unitsOf("udce9")}, {"dce9", unitsOf("dce9")},
	{`\ud7ff`, []uint16{0xd7ff}}, {`\ud800`, []uint16{0xd800}}, {`\ud83d`, []uint16{0xd83d}}, {`\uDBFF`, []uint16{0xdbff}},
	{`\udc00`, []uint16{0xdc00}}, {`\ude00`, []uint16{0xde00}}, {`\uDFFF`, []uint16{0xdfff}}, {`\ue000`, []uint16{0xe000}},
	{"\xe9", nil}, {"\xe8", nil}, {"\xc0\x80", nil}, {"\xed\xb3\xa9", nil},
}

// A name is how a request writes some text. If it isn't valid, it stands for no text at all.
type name struct {
	json, text string
	isValid    bool
}

func nameOf(parts []spelling) name {
	n := name{isValid: true}
	var units []uint16
	for _, part := range parts {
		n.json += part.json
		n.isValid = n.isValid && part.units != nil
		units = append(units, part.units...)
	}
	n.text = string(utf16.Decode(units))
	n.isValid = n.isValid && slices.Equal(unitsOf(n.text), units)
	return n
}

// A trial is a request whose plan shows whether two names were taken for the same.
type trial struct{ input, ifSame, ifDifferent string }

func trialsOf(a, b name) map[string]trial {
	mugs := fourOf("mug", "mug")
	return map[string]trial{
		"products": {fourOf(a.json, b.json), threeShip(a.text), allWait(a.text)},
		"locations": {
			fmt.Sprintf(strings.ReplaceAll(mugs, "leeds", "%s"), a.json, b.json),
			strings.Replace(threeShip("mug"), "leeds", a.text, 1),
			allWait("mug"),
		},
		"sets": {
			strings.Replace(mugs, `4}`, `3, "Set": "`+a.json+`"}, {"SKU": "mug", "Quantity": 1, "Set": "`+b.json+`"}`, 1),
			"waiting\n  line 0: 3 x mug\n  line 1: 1 x mug\nshipping costs 0 (best)\n",
			strings.Replace(threeShip("mug"), "line 0: 1", "line 1: 1", 1),
		},
	}
}

func TestTwoNamesAreTakenForOneOnlyIfTheyAreTheSameText(t *testing.T) {
	rng := rand.New(rand.NewPCG(1, 0))
	draw := func() spelling { return spellings[rng.IntN(len(spellings))] }
	invalid, same, different := 0, 0, 0
	for range 10_000 {
		parts := []spelling{draw(), draw(), draw(), draw()}[:1+rng.IntN(4)]
		a := nameOf(parts)
		parts[rng.IntN(len(parts))] = draw()
		b := nameOf(parts)

		for role, trial := range trialsOf(a, b) {
			var want string
			switch {
			case !a.isValid || !b.isValid:
				invalid++
				if !isUnreadable(trial.input) {
					t.Errorf("the %s %+q and %+q were read", role, a.json, b.json)
				}
				continue
			case a.text == b.text:
				same++
				want = trial.ifSame
			default:
				different++
				want = trial.ifDifferent
			}
			for _, in := range readersOf(trial.input) {
				var out strings.Builder
				if err := run(in, &out); err != nil || out.String() != want {
					t.Errorf("the %s %+q and %+q got %v and %+q, want %+q", role, a.json, b.json, err, out.String(), want)
				}
			}
		}
	}
	if min(invalid, same, different) < 500 {
		t.Errorf("the trials are too alike: %d are invalid, %d the same and %d different", invalid, same, different)
	}
}

func TestBadTextCannotBeReadWhereverItIs(t *testing.T) {
	for at := range len(sampleOrder) + 1 {
		for _, bad := range []string{"\xe9", "\x80", "\xf0\x9f\x98", `\ud83d`, `\udce9`, `\ude00\ud83d`, `\ud83d\`, `\ud83d\u0`} {
			if !isUnreadable(sampleOrder[:at] + bad + sampleOrder[at:]) {
				t.Errorf("%+q was read at byte %d", bad, at)
			}
		}
	}
}
