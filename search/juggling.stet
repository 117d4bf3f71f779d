// Fits matched sets into sources by trial and error. Unlike packing.stet, it can't show that they
// don't fit, but it soon finds a tight packing that backtracking would never reach.
//
// It places every set, even where that overdraws a shelf, and then keeps making the move that
// leaves the fewest units overdrawn.
import random
import ./budget { Budget }
import ./groups { Group, MatchedSet }
import ./packing { Load, Packing, Shelves }

const moves_per_set = 5

// A set, the sources that could send it alone, and the one that it's at.
type Member { set: Size, choices: List<Size>, source: Size, rests_until: Int = 0 }

// Does as `packing.repack` does, but may be stuck on sets that would have fitted.
pub fn repack(load: Load, edit budget: Budget) -> Packing {
  Load { group, homes, wave, is_usable, sets, shelves: full } = load
  var shelves = copy full, members = List<Member>()
  for at in sets {
    set = group.sets[at]
    budget.spend(set.suppliers.size * set.parts.size)
    choices =
      set.suppliers.filter(it => wave.has(it) and is_usable[it] and full.has_enough(set, it))
    source = choices.min_by(it => lacking(shelves, set, it)) else return :stuck([at])
    shelves.remove(set, source)
    members.push(Member { set: at, choices, source })
  }

  juggle(group, edit members, edit shelves, edit budget)
  crowded = members.filter(member => overdrawn(shelves, group.sets[member.set], member.source) > 0)
  if not crowded.is_empty() { return :stuck(crowded.map(member => member.set)) }

  var packed = copy homes
  for member in members { packed[member.set] = member.source }
  :packed(packed)
}

// Less is better. `added` is the change in the units that are overdrawn, and `luck` breaks ties.
type Move { added: Int, luck: Int, member: Size, source: Size }

Move is Ordered

// Moves sets until no shelf is overdrawn, or it has run out of moves.
fn juggle(group: Group, edit members: [Member], edit shelves: Shelves, edit budget: Budget) {
  // The seed is fixed, so that a request always gets the same plan.
  var rng = random.new(0)
  for turn in 0..moves_per_set * members.size {
    var best: Move? = none, is_packed = true
    for at, member in members {
      set = group.sets[member.set]
      budget.spend(set.parts.size)
      freed = overdrawn(shelves, set, member.source)
      if freed == 0 { continue }
      is_packed = false
      if turn < member.rests_until { continue }

      budget.spend(member.choices.size * set.parts.size)
      for source in member.choices {
        if source == member.source { continue }
        added = lacking(shelves, set, source) - freed
        move = Move { added, luck: rng.below(1 << 30), member: at, source }
        if best is some(known) and known < move { continue }
        best = move
      }
    }

    if is_packed { return }
    chosen = best else continue
    edit moved = members[chosen.member]
    shelves.put_back(group.sets[moved.set], moved.source)
    shelves.remove(group.sets[moved.set], chosen.source)
    moved.source = chosen.source

    // Without a rest, it would often just move back.
    moved.rests_until = turn + 2 + rng.below(4)
  }
}

// The units of a set that a source doesn't have left.
fn lacking(shelves: Shelves, set: MatchedSet, source: Size) -> Int {
  set.parts.sum(part => part.quantity - shelves.units[part.product][source].clamp(0, part.quantity))
}

// The units that a source would no longer be short of, if this set left it.
fn overdrawn(shelves: Shelves, set: MatchedSet, source: Size) -> Int {
  set.parts.sum(part => (-shelves.units[part.product][source]).clamp(0, part.quantity))
}
