// Word from the ground, which says that what a pass carried was received or lost.
part of station

// What word from the ground is about: a pass, or else just one queue's product in it.
pub data Subject { pass: Text, only: (Text, Text)? = none }

// The same, by their numbers.
data Scope { pass: Size, queue: Int? = none, product: Int? = none }

// Takes word that bytes arrived. Returns the pieces that it covered, for each queue.
pub fn Station.receive(edit self, subject: Subject) -> List<List<Piece>> {
  claim identical(self, Station { ..old self, queues: @queues })
  claim if (old self).find_scope(subject) returns scope {
    succeeds == (subject.only is none or covers_any(old @queues, scope))
      and if succeeds { are_settled(old @queues, @queues, :received, scope, result) }
  } else {
    fails
  }

  covered = settle_all(edit @queues, :received, @find_scope(subject))
  if subject.only is not none and is_nothing(covered) { fail Refusal.nothing_unconfirmed }
  covered
}

// Takes word that bytes didn't arrive. Returns the pieces that it covered, for each queue.
pub fn Station.lose(edit self, subject: Subject) -> List<List<Piece>> {
  claim identical(self, Station { ..old self, queues: @queues, kept_plan: @kept_plan })
  claim if (old self).find_scope(subject) returns scope {
    succeeds == covers_any(old @queues, scope)
      and if succeeds { are_settled(old @queues, @queues, :lost, scope, result) }
  } else {
    fails
  }

  scope = @find_scope(subject)
  stakes = @stakes(only: scope.queue)
  covered = settle_all(edit @queues, :lost, scope)
  if is_nothing(covered) { fail Refusal.nothing_unconfirmed }
  review_plan(edit @kept_plan, stakes, @queues)
  covered
}

fn Station.find_scope(self, subject: Subject) -> Scope {
  claim if succeeds {
    @reports.position(subject.pass) == result.pass
      and if subject.only is some((queue, product)) {
        result.queue is some(at)
          and @queues.find_where(each => each.name == queue) == at
          and result.product is not none
          and result.product == @queues[at].stock.products.position(product)
      } else {
        result.queue is none and result.product is none
      }
  }

  claim if accounts.balance(self) {
    succeeds
      == (@reports.has(subject.pass)
        and if subject.only is some((queue, product)) {
          any each in @queues { each.name == queue and each.stock.products.has(product) }
        })
  }

  pass = @find_ended(subject.pass)
  some((queue_name, product_name)) = subject.only else return Scope { pass }
  queue = @find_queue(queue_name)
  product = @queues[queue].stock.products.position(product_name) else fail Refusal.unknown_product
  Scope { pass, queue, product }
}

fn settle_all(edit all: [Queue], word: Word, scope: Scope) -> List<List<Piece>> {
  claim are_settled(old all, all, word, scope, result)
  claim is_nothing(result) == not covers_any(old all, scope)
  claim total_sent(all) == total_sent(old all)
  claim every i in 0..all.size {
    if queues.adds_up(old all[i]) { queues.adds_up(all[i]) }
  }

  var covered = List<List<Piece>>()
  for i in 0..all.size {
    is_named = scope.queue is none or scope.queue == i
    covered.push(if is_named { all[i].settle(word, scope.pass, scope.product) } else { [] })
  }

  covered
}

spec fn covers_any(all: [Queue], scope: Scope) -> Bool {
  any i, queue in all {
    (scope.queue is none or scope.queue == i)
      and queues.has_unconfirmed(queue, scope.pass, scope.product)
  }
}

spec fn are_settled(
  before: [Queue],
  after: [Queue],
  word: Word,
  scope: Scope,
  covered: [List<Piece>],
) -> Bool {
  after.size == before.size and covered.size == before.size and every i in 0..before.size {
    if scope.queue is none or scope.queue == i {
      queues.is_settled(before[i], after[i], word, scope.pass, scope.product, covered[i])
    } else {
      identical(after[i], before[i]) and covered[i].is_empty()
    }
  }
}

fn is_nothing(covered: [List<Piece>]) -> Bool { covered.all(pieces => pieces.is_empty()) }
