// Makes a series of calls on a real supply, so that a claim can say what they all give.

import ../core/rules { Request, drawn }
import ../core/series { Call, Reply, replies }
import ../fairdraw { Bits, Pool }
import ./outcomes { permits }
import ./reading { rest_is_a_suffix }

// A reply as code holds it, or none if the bits ran out.
pub data Answer { outcome: List<i128>, remaining: Size }

pub spec fn reply_of(answer: Answer?) -> Reply {
  if answer is some(found) {
    :drew(found.outcome.map(number => number), found.remaining)
  } else {
    :ran_out
  }
}

pub spec fn is_permitted(request: Request, answer: Answer?) -> Bool {
  if reply_of(answer) is :drew(outcome, _) { permits(request, outcome) } else { true }
}

// A request's other sizes are limited by their types.
pub spec fn is_possible(request: Request) -> Bool {
  match request {
    :subset(size, count) | :pool(size, count) => 0 <= count <= size
    else => true
  }
}

pub fn play(calls: [Call], bits: [Bool]) -> List<Answer?> {
  proved require every call in calls { is_possible(call.request) }
  claim result.map(answer => reply_of(answer)) == replies(calls, 0, bits)
  claim every at, call in calls { is_permitted(call.request, result[at]) }

  var supply = Bits.from_bools([]), added = 0, answers = List<Answer?>()
  spec var start = 0  // This is where the next request will begin to read.
  for at, call in calls {
    invariant answers.size == at
      and every done in 0..at { is_permitted(calls[done].request, answers[done]) }
    invariant if at < calls.size { supply.supply_for(calls[at].request) == bits[start..added] }
    invariant answers.map(answer => reply_of(answer))
        + replies(calls[at..], added - start, bits[start..])
      == replies(calls, 0, bits)

    end = min(added + call.added, bits.size)
    supply.add_bools(bits[added..end])
    proof rest_is_a_suffix(call.request, [], bits[start..end])
    answer = ask(edit supply, call.request)
    spec next = if answer is some(found) {
      end - found.remaining
    } else if at + 1 < calls.size and calls[at + 1].request == call.request {
      start
    } else {
      end
    }

    // This answer is the next reply, and the later ones come from the bits that it left.
    prove replies(calls[at..], added - start, bits[start..])
      == [reply_of(answer)] + replies(calls[at + 1..], end - next, bits[next..])
    answers.push(answer)
    spec start = next
    added = end
  }

  answers
}

pub fn ask(edit supply: Bits, request: Request) -> Answer? {
  proved require is_possible(request)
  claim supply.has_drawn(old supply, request, result is not none)
  claim is_permitted(request, result)
  claim reply_of(result)
    == if drawn(request, (old supply).supply_for(request)) is some(found) {
      Reply.drew(found.outcome, found.rest.size)
    } else {
      Reply.ran_out
    }

  outcome = draw(edit supply, request) catch _ { return none }
  Answer { outcome, remaining: supply.remaining() }
}

fn draw(edit supply: Bits, request: Request) -> List<i128> {
  proved require is_possible(request)
  claim supply.has_drawn(old supply, request, succeeds)
  claim if succeeds { permits(request, result.map(number => number)) }
  claim if succeeds {
    drawn(request, (old supply).supply_for(request)) is some(found)
      and result.map(number => number) == found.outcome
  }

  match request {
    :integer(count) => {
      low = Int.min_value()
      [i128(supply.between(low, Int(low + count - 1))) - low]
    }
    :shuffle(size) => {
      var items = List.filled_by(size, position => i128(position))
      supply.shuffle(edit items)
      items
    }
    :derangement(size) => {
      var items = List.filled_by(size, position => i128(position))
      supply.derange(edit items)
      items
    }
    :subset(population, count) =>
      supply.subset_positions(population, count).map(position => i128(position))
    :pool(left, count) => {
      var pool = Pool(left)

      // allow(lost-edit): the pool is only for this draw.
      supply.draw(edit pool, count).map(position => i128(position))
    }
  }
}
