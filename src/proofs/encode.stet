// Why a key stays within the room that was laid out for it.
part of encode

spec fn size_of(all_pieces: [Pieces], index: Int) -> Int {
  all_pieces.sum(pieces => pieces.sizes.get(index) else 0)
}

proof fn sizes_add_up(all_pieces: [Pieces], text: [u8], done: Int) {
  require 0 <= done < all_pieces.size, every pieces in all_pieces { pieces.end_by(text, text.size) }
  claim every index in 0..all_pieces[done].sizes.size {
    size_of(all_pieces[..done], index) >= 0
      and size_of(all_pieces[..done + 1], index)
        == size_of(all_pieces[..done], index) + all_pieces[done].sizes[index]
      and size_of(all_pieces[..done + 1], index) <= size_of(all_pieces, index)
  }
}
