// Asks for a proof that the tree never panics, or runs out of stack. Only proved.stet imports this.
//
// This line isn't in tree_list.stet or streaks.stet, since each user's release would then have to
// prove the package's claims for their own type of reading, and be refused if the prover couldn't.
must not panic

import ./tree_list

// That line covers all of an imported module. This alias only keeps the import from looking unused.
pub type TreeList<T: Copy + Owned> = tree_list.TreeList<T>
