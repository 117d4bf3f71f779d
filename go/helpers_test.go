package sourcing

// Short ways to write a request, and to say what it should get.

import (
	"errors"
	"math/rand/v2"
	"testing"
	"time"
)

// march counts on into later months, and back into earlier ones.
func march(day int) Date { return DateOf(time.Date(2027, time.March, day, 0, 0, 0, 0, time.UTC)) }

func dayOf(d Date) int64 {
	return time.Date(d.Year, d.Month, d.Day, 0, 0, 0, 0, time.UTC).Unix() / 86400
}

// Three days in transit keep this order's promise, and four don't.
func orderOf(lines ...Line) Order {
	return Order{ShipsOn: Date{2027, time.March, 1}, PromisedBy: Date{2027, time.March, 4}, Lines: lines}
}

func expectRefusal(t *testing.T, request Request, want string) {
	t.Helper()
	_, err := PlanOrder(request)
	if !errors.Is(err, ErrInvalidRequest) || err.Error() != "sourcing: invalid request: "+want {
		t.Errorf("got %v, want %s", err, want)
	}
}

func oneOf[T any](rng *rand.Rand, values ...T) T { return values[rng.IntN(len(values))] }
