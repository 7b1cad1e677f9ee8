// What a tap with the seam ripper does, and the question that it asks on a starting patch.
import shading { Vec2 }
import ../rules/block { BlockId }
import ../rules/quilt { Piece }
import ./modal { Modal }
import ./studio
import ./toolbar

var tapped_patch: Piece? = none

// Sewing waits while it asks, so the piece and the count can't go stale.
pub live is_asking = @tapped_patch is not none

pub fn tap(in_room: Vec2) {
  piece = studio.current.piece_at(in_room) else return
  if piece.strip.role == :starting_patch { @tapped_patch = piece } else { studio.unpick(piece) }
}

fn unpick_piece(piece: Piece) {
  studio.unpick(piece)
  @tapped_patch = none
}

fn take_out(block: BlockId) {
  studio.take_out(block)
  toolbar.pause()
  @tapped_patch = none
}

pub view Question() {
  piece = @tapped_patch else return
  block = piece.strip.block else panic("a starting patch is in a block")
  count = studio.current.piece_count_of(block)

  <Modal label="Unpick a starting patch" on.close={@tapped_patch = none}>
    <h2>"That’s a starting patch"</h2>
    <p>
      "Unpick just this piece, or take out its whole block, of {count.with_noun("piece", "pieces")}?"
    </p>
    <footer>
      <button on.click={@tapped_patch = none}>"Cancel"</button>
      <button on.click={unpick_piece(piece)}>"Just this piece"</button>
      <button on.click={take_out(block)}>"The whole block"</button>
    </footer>
  </Modal>
}
