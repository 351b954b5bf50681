// Why a call on a heap was refused.

pub type Problem =
  | not_formatted
  | already_formatted
  | memory_too_small
  | damaged
  | needs_reopening
  | journal_worn_out
  | no_space
  | partly_written
  | id_in_use
  | unknown_block
  | empty_block
  | out_of_range

pub Problem is Shown {
  fn text(self) -> Text {
    match self {
      :not_formatted => "the memory holds no heap"
      :already_formatted => "the memory holds a heap, and formatting would forget its wear"
      :memory_too_small => "the memory is too small for one line and its bookkeeping"
      :damaged => "the heap's bookkeeping is damaged"
      :needs_reopening => "the power failed during bookkeeping, so the heap has to be opened again"
      :journal_worn_out => "the bookkeeping area is worn out"
      :no_space => "no hole is large enough"
      :partly_written => "a byte failed during the write, and the block has nowhere to move"
      :id_in_use => "a block already has that id"
      :unknown_block => "no block has that id"
      :empty_block => "a block needs at least one byte"
      :out_of_range => "that's outside the block or the heap"
    }
  }
}
