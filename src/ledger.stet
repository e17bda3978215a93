// What each pass carried of one queue's products. Passes are numbered in the order that they ended,
// and products in the order that they were added.
import bytes { Bytes }
import ./sizes { Amount }

// All the bytes that one pass carried of one product.
pub data Piece { pass: Size, product: Size, bytes: Amount, fate: Fate = :unconfirmed }

// What the ground has said of a piece. The one that's received last of its product is `freed`.
pub type Fate = unconfirmed | lost | received | freed

pub type Ledger {
  // The bytes of each product that the current pass has carried so far.
  pub readonly carrying: Map<Size, Amount> = Map(),
  // Those of the passes that have ended, by pass and then by product.
  pub readonly pieces: List<Piece> = [],
}
  claim every i in 1..@pieces.size { is_before(@pieces[i - 1], @pieces[i]) }

pub Ledger is Bytes

spec fn is_before(one: Piece, other: Piece) -> Bool {
  one.pass < other.pass or (one.pass == other.pass and one.product < other.product)
}

pub spec fn carried_by(pieces: [Piece], pass: Int) -> Int {
  pieces.sum(piece => if piece.pass == pass { piece.bytes } else { 0 })
}

// How much of a product the passes have carried and not lost, including the current one.
pub spec fn Ledger.carried_of(self, product: Int) -> Int {
  @carrying.entry_list().sum(entry => if entry.key == product { entry.value } else { 0 })
    + @pieces.sum(piece => if piece.product == product and piece.fate != :lost {
      piece.bytes
    } else {
      0
    })
}

// No piece was dropped or altered, and word that had come is final.
pub spec fn keeps_pieces(before: Ledger, after: Ledger) -> Bool {
  before.pieces.size <= after.pieces.size and every i, piece in before.pieces {
    after.pieces[i] == Piece { ..piece, fate: after.pieces[i].fate }
      and (piece.fate == :unconfirmed or after.pieces[i].fate == piece.fate)
  }
}

pub fn Ledger.new(take carrying: Map<Size, Amount> = Map()) -> Ledger { Ledger { carrying } }

pub fn Ledger.carry(edit self, product: Size, bytes: Amount) {
  @carrying[product] = (@carrying.get(product) else 0) + bytes
}

// Makes a piece of each product that the current pass carried.
pub fn Ledger.end_pass(edit self, pass: Size) {
  require (@pieces.last()?.pass else -1) < pass

  var carried = @carrying.map((product, bytes) => Piece { pass, product, bytes })
  carried.sort_by_int(piece => piece.product)
  @pieces.append(carried)
  @carrying = Map()
}

pub fn Ledger.unconfirmed(self) -> List<Piece> {
  @pieces.filter(piece => piece.fate == :unconfirmed)
}

// Where a pass's pieces begin and end, or else just its piece of one product.
pub fn Ledger.find(self, pass: Int, product: Int?) -> (Size, Size) {
  claim result.0 <= result.1 <= @pieces.size
  claim every i, piece in @pieces { (result.0 <= i < result.1) == is_named(piece, pass, product) }

  first = @pieces.partition_point(piece => (piece.pass, piece.product) < (pass, product else 0))
  end = @pieces.partition_point(
    piece => (piece.pass, piece.product) <= (pass, product else Int.max_value())
  )
  (first, end)
}

pub spec fn is_named(piece: Piece, pass: Int, product: Int?) -> Bool {
  piece.pass == pass and (product is none or product == piece.product)
}

pub fn Ledger.pieces_of(self, pass: Int) -> [Piece] {
  (first, end) = @find(pass, none)
  @pieces[first..end]
}

pub fn Ledger.settle(edit self, at: Size, fate: Fate) {
  require at < @pieces.size and @pieces[at].fate == :unconfirmed

  @pieces[at].fate = fate
}
