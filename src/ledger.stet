// What each pass carried of one queue's products. Passes are numbered in the order that they ended,
// and products in the order that they were added.
import bytes { Bytes }
import ./sizes { Amount }

// All the bytes that one pass carried of one product.
pub data Piece { pass: Size, product: Size, bytes: Amount, fate: Fate = :unconfirmed }

// What the ground has said of a piece. The one that's received last of its product is `freed`.
pub type Fate = unconfirmed | lost | received | freed

pub type Ledger {
  // The bytes of each product that the current pass has carried so far.
  pub readonly carrying: Map<Size, Amount> = Map(),
  // Those of the passes that have ended, by pass and then by product.
  pub readonly pieces: List<Piece> = [],
  // The total of each product's lost pieces, if it has any. That can be more than an Int can count.
  losses: Map<Size, i128> = Map(),
}
  claim every i in 1..@pieces.size { is_before(@pieces[i - 1], @pieces[i]) }
  claim every method {
    if (old self).has_its_losses() { @has_its_losses() }
  }

pub Ledger is Bytes

// The totals aren't saved. They're worked out again as it's read.
pub Ledger is StandIn {
  fn stand_in(self) -> SavedLedger { SavedLedger { carrying: @carrying, pieces: @pieces } }

  fn from_stand_in(take saved: SavedLedger) -> Ledger? {
    claim result is some(loaded)
      and loaded.has_its_losses()
      and identical(loaded.pieces, old saved.pieces)
      and identical(loaded.carrying, old saved.carrying)

    losses = losses_in(saved.pieces)
    Ledger { carrying: saved.carrying, pieces: saved.pieces, losses }
  }
}

pub type SavedLedger { carrying: Map<Size, Amount> = Map(), pieces: List<Piece> = [] }
  claim every i in 1..@pieces.size { is_before(@pieces[i - 1], @pieces[i]) }

pub SavedLedger is Bytes

fn losses_in(pieces: [Piece]) -> Map<Size, i128> {
  claim are_losses_of(result, pieces)

  var losses = Map<Size, i128>()
  for i, piece in pieces {
    invariant are_losses_of(losses, pieces[..i])

    if piece.fate == :lost {
      losses[piece.product] = (losses.get(piece.product) else 0) + piece.bytes
    }
  }

  losses
}

// This isn't a claim on the type, since a reader can't test it.
pub spec fn Ledger.has_its_losses(self) -> Bool { are_losses_of(@losses, @pieces) }

spec fn are_losses_of(losses: Map<Size, i128>, pieces: [Piece]) -> Bool {
  every product: Size { (losses.get(product) else 0) == lost_of(pieces, product) }
}

pub spec fn lost_of(pieces: [Piece], product: Int) -> Int {
  pieces.sum(piece => if piece.product == product and piece.fate == :lost {
    piece.bytes
  } else {
    0
  })
}

spec fn is_before(one: Piece, other: Piece) -> Bool {
  one.pass < other.pass or (one.pass == other.pass and one.product < other.product)
}

pub spec fn carried_by(pieces: [Piece], pass: Int) -> Int {
  pieces.sum(piece => if piece.pass == pass { piece.bytes } else { 0 })
}

// How much of a product the passes have carried and not lost, including the current one.
pub spec fn Ledger.carried_of(self, product: Int) -> Int {
  carrying_of(@carrying, product) + not_lost_of(@pieces, product)
}

spec fn carrying_of(carrying: Map<Size, Amount>, product: Int) -> Int {
  carrying.entry_list().sum(entry => if entry.key == product { entry.value } else { 0 })
}

spec fn not_lost_of(pieces: [Piece], product: Int) -> Int {
  pieces.sum(piece => if piece.product == product and piece.fate != :lost {
    piece.bytes
  } else {
    0
  })
}

// No piece was dropped or altered, and word that had come is final.
pub spec fn keeps_pieces(before: Ledger, after: Ledger) -> Bool {
  before.pieces.size <= after.pieces.size and every i, piece in before.pieces {
    after.pieces[i] == Piece { ..piece, fate: after.pieces[i].fate }
      and (piece.fate == :unconfirmed or after.pieces[i].fate == piece.fate)
  }
}

// The old pieces are as they were, and any new ones are unconfirmed.
pub spec fn hears_nothing(before: Ledger, after: Ledger) -> Bool {
  before.pieces.is_prefix_of(after.pieces)
    and every i in before.pieces.size..after.pieces.size { after.pieces[i].fate == :unconfirmed }
}

pub spec fn received_of(pieces: [Piece], product: Int) -> Int {
  pieces.sum(piece => if piece.product == product and piece.fate is :received | :freed {
    piece.bytes
  } else {
    0
  })
}

pub spec fn times_freed(pieces: [Piece], product: Int) -> Int {
  pieces.count(piece => piece.product == product and piece.fate == :freed)
}

// If all that was carried of a product was received, no pass has any that's awaiting word.
pub proof fn nothing_is_left(ledger: Ledger, product: Int) {
  require ledger.carried_of(product) == received_of(ledger.pieces, product)
  claim every carried, _ in ledger.carrying { carried != product }
  claim every piece in ledger.pieces { piece.product != product or piece.fate != :unconfirmed }
}

pub fn Ledger.new() -> Ledger { Ledger {} }

// This is only for upgrading a QueueV1, which has no pieces but may have a pass under way.
pub fn Ledger.for_upgrade(take carrying: Map<Size, Amount>) -> Ledger { Ledger { carrying } }

pub fn Ledger.carry(edit self, product: Size, bytes: Amount) {
  claim identical(@pieces, old @pieces)
  claim @carrying.values().sum() == (old @carrying).values().sum() + bytes
  claim every other, _ in @carrying { other == product or (old @carrying).has(other) }
  claim every other: Int {
    @carried_of(other) == (old self).carried_of(other) + if other == product { bytes } else { 0 }
  }

  @carrying[product] = (@carrying.get(product) else 0) + bytes
}

// Makes a piece of each product that the current pass carried.
pub fn Ledger.end_pass(edit self, pass: Size) {
  require (@pieces.last()?.pass else -1) < pass
  claim is_ended(old self, self, pass)
  claim every product: Int {
    @carried_of(product) == (old self).carried_of(product)
      and received_of(@pieces, product) == received_of(old @pieces, product)
      and times_freed(@pieces, product) == times_freed(old @pieces, product)
  }

  var carried = @carrying.map((product, bytes) => Piece { pass, product, bytes })
  prove is_same_load(carried, @carrying, pass)
  carried.sort_by_int(piece => piece.product)
  prove is_same_load(carried, @carrying, pass)
  @pieces.append(carried)
  @carrying = Map()
}

spec fn is_same_load(pieces: [Piece], carrying: Map<Size, Amount>, pass: Int) -> Bool {
  (every other: Int {
    carried_by(pieces, other) == if other == pass { carrying.values().sum() } else { 0 }
  })
    and every product: Int {
      not_lost_of(pieces, product) == carrying_of(carrying, product)
        and lost_of(pieces, product) == 0
        and received_of(pieces, product) == 0
        and times_freed(pieces, product) == 0
    }
}

// What the current pass was carrying is now unconfirmed, as a piece for each product.
pub spec fn is_ended(before: Ledger, after: Ledger, pass: Int) -> Bool {
  after.carrying.is_empty()
    and before.pieces.is_prefix_of(after.pieces)
    and after.pieces.size == before.pieces.size + before.carrying.size
    and (every i in before.pieces.size..after.pieces.size {
      after.pieces[i].pass == pass
        and after.pieces[i].fate == :unconfirmed
        and before.carrying.get(after.pieces[i].product) == after.pieces[i].bytes
    })
    and every other: Int {
      carried_by(after.pieces, other)
        == carried_by(before.pieces, other)
          + if other == pass { before.carrying.values().sum() } else { 0 }
    }
}

// How many of a product's bytes were lost, counting each time that one was.
pub fn Ledger.lost_bytes(self, product: Size) -> i128 {
  claim if @has_its_losses() { result == lost_of(@pieces, product) }

  @losses.get(product) else 0
}

pub fn Ledger.unconfirmed(self) -> List<Piece> {
  @pieces.filter(piece => piece.fate == :unconfirmed)
}

// Where a pass's pieces begin and end, or else just its piece of one product.
pub fn Ledger.find(self, pass: Int, product: Int?) -> (Size, Size) {
  claim result.0 <= result.1 <= @pieces.size
  claim every i, piece in @pieces { (result.0 <= i < result.1) == is_named(piece, pass, product) }

  proof is_in_order(self)
  first = @pieces.partition_point(piece => (piece.pass, piece.product) < (pass, product else 0))
  end = @pieces.partition_point(
    piece => (piece.pass, piece.product) <= (pass, product else Int.max_value())
  )
  (first, end)
}

proof fn is_in_order(ledger: Ledger) {
  claim every j in 0..ledger.pieces.size {
    every i in 0..j { is_before(ledger.pieces[i], ledger.pieces[j]) }
  }
}

pub spec fn is_named(piece: Piece, pass: Int, product: Int?) -> Bool {
  piece.pass == pass and (product is none or product == piece.product)
}

pub fn Ledger.pieces_of(self, pass: Int) -> [Piece] {
  (first, end) = @find(pass, none)
  @pieces[first..end]
}

pub fn Ledger.settle(edit self, at: Size, fate: Fate) {
  require at < @pieces.size and @pieces[at].fate == :unconfirmed and fate != :unconfirmed
  claim identical(@carrying, old @carrying)
  claim @pieces == (old @pieces).with_item_at(at, Piece { ..old @pieces[at], fate })
  claim is_report_of_word(old @pieces, @pieces, [@pieces[at]])
  claim every product: Int {
    @carried_of(product)
      == (old self).carried_of(product)
        - if product == @pieces[at].product and fate == :lost { @pieces[at].bytes } else { 0 }
  }

  claim every product: Int {
    received_of(@pieces, product)
      == received_of(old @pieces, product)
        + if product == @pieces[at].product and fate != :lost { @pieces[at].bytes } else { 0 }
  }

  @pieces[at].fate = fate
  piece = @pieces[at]
  if fate == :lost {
    @losses[piece.product] = (@losses.get(piece.product) else 0) + piece.bytes
  }
}

// `covered` tells of all the bytes that stopped being unconfirmed, and of each product that was
// freed. What each pass carried stays as it was.
pub spec fn is_report_of_word(before: [Piece], after: [Piece], covered: [Piece]) -> Bool {
  unconfirmed_bytes(before) - unconfirmed_bytes(after) == covered.sum(piece => piece.bytes)
    and (every product: Int {
      times_freed(after, product) == times_freed(before, product) + times_freed(covered, product)
    })
    and every pass: Int { carried_by(after, pass) == carried_by(before, pass) }
}

spec fn unconfirmed_bytes(pieces: [Piece]) -> Int {
  pieces.sum(piece => if piece.fate == :unconfirmed { piece.bytes } else { 0 })
}
