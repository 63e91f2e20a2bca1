// The customers who are waiting for juice.
import random

pub type Order = Int where 1 <= it <= 3

// `number` is their place among the round's arrivals, and `patience` is the ticks until they leave.
pub data Customer { number: Size, cups_wanted: Order, patience: Int }

pub type Line {
  pub readonly waiting: List<Customer> = [],
  pub readonly arrivals: Size = 0,
  pub readonly satisfied: Size = 0,
  pub readonly cups_served: Size = 0,
  orders: List<Order> = [],
  rng: random.Rng,
}
  // Nobody counts twice, and a filled order took at least one cup.
  claim @satisfied + @waiting.size <= @arrivals and @satisfied <= @cups_served
  claim every method except [serve] { is_unserved(old self, self) }
  claim every method except [add_customer] { @arrivals == old @arrivals }

spec fn is_unserved(was: Line, now: Line) -> Bool {
  now.cups_served == was.cups_served and now.satisfied == was.satisfied
}

// Cups went to the front of the line, and those who left had their orders filled. Nobody came.
pub spec fn is_served_in_turn(was: Line, now: Line) -> Bool {
  cups = now.cups_served - was.cups_served
  filled = now.satisfied - was.satisfied
  0 <= filled <= cups
    and now.arrivals == was.arrivals
    and now.cups_wanted() == was.cups_wanted() - cups
    and now.waiting.size == was.waiting.size - filled
    and (now.waiting.is_empty()
      or (now.waiting[0].number == was.waiting[filled].number
        and now.waiting[0].cups_wanted <= was.waiting[filled].cups_wanted))
    and every place in 1..now.waiting.size { now.waiting[place] == was.waiting[filled + place] }
}

pub spec fn Line.cups_wanted(self) -> Int { @waiting.sum(customer => customer.cups_wanted) }

pub fn Line.new(rng: random.Rng) -> Line { Line { rng } }

// Every three customers order six cups between them, so luck doesn't decide a round.
fn Line.next_order(edit self) -> Order {
  if @orders.is_empty() {
    @orders = [1, 2, 3]
    @rng.shuffle(edit @orders)
  }

  @orders.remove(0)
}

pub fn Line.add_customer(edit self, patience: Int) {
  claim @arrivals == old @arrivals + 1
  claim @waiting.last() is some(newcomer) and @waiting == old @waiting + [newcomer]

  cups_wanted = @next_order()
  @waiting.push(Customer { number: @arrivals, cups_wanted, patience })
  @arrivals += 1
}

pub fn Line.tick(edit self) {
  // Waiting doesn't shrink anyone's order.
  claim every now in @waiting {
    any was in old @waiting { now == Customer { ..was, patience: was.patience - 1 } }
  }

  for edit customer in @waiting { customer.patience -= 1 }
  @waiting.retain(customer => customer.patience > 0)
}

// The same customers are waiting, with the first of them now last, and nothing else has changed.
pub spec fn is_front_sent_back(was: Line, now: Line) -> Bool {
  identical(now, Line { ..was, waiting: now.waiting })
    and if was.waiting.size < 2 {
      now.waiting == was.waiting
    } else {
      now.waiting == was.waiting[1..] + [was.waiting[0]]
    }
}

pub fn Line.send_front_back(edit self) {
  claim is_front_sent_back(old self, self)

  // Nobody is added, dropped or changed.
  claim is_permutation(@waiting, old @waiting)

  if @waiting.size < 2 { return }
  front = @waiting.remove(0)
  @waiting.push(front)
}

// Hands one cup to the customer at the front.
pub fn Line.serve(edit self) {
  proved require not @waiting.is_empty()

  claim @cups_served == old @cups_served + 1
  claim @cups_wanted() == (old self).cups_wanted() - 1

  // An order is filled by its last cup, and only then does the customer go.
  claim if (old @waiting)[0].cups_wanted == 1 {
    @satisfied == old @satisfied + 1 and @waiting == (old @waiting)[1..]
  } else {
    @satisfied == old @satisfied and @waiting[1..] == (old @waiting)[1..]
  }

  @cups_served += 1
  if @waiting[0].cups_wanted > 1 {
    @waiting[0].cups_wanted -= 1
  } else {
    @waiting.remove(0)
    @satisfied += 1
  }
}
