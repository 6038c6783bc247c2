// How large a total can get. Only claims use these, to show that each sum fits in an i128, which
// has room for nearly 256 times `max_total`. None of them limits what a caller may pass.

// No Size is larger, so no profile has more layers.
pub const max_layers: i128 = 1 << 56

// No Int is further from zero.
pub const max_amount: i128 = 1 << 63

// A whole profile's total.
pub const max_total: i128 = max_layers * max_amount

// The sum or difference of two totals, such as the change in a target layer that spans the source.
pub const max_change: i128 = 2 * max_total

// The sizes of all the changes, and so of all that's unplaced. Each target layer adds two amounts,
// which are its own and a piece's, and each boundary of the source adds another piece's.
pub const max_unplaced: i128 = 4 * max_total

// The same, with what's left out at both ends.
pub const max_left_out: i128 = max_unplaced + 4 * max_total

// A source layer's amount while changes are being added to it. `are_bounded`, in
// proofs/change.stet, keeps it within three times `max_change`, and this leaves room to add
// another.
pub const max_running_amount: i128 = 16 * max_change
