// The words for "about" that may come before a figure. Each list has those of the one before, and
// adds more. A word that's moved from one to another changes how some walks are read.

// Skipped to find the word that governs a figure or a name, such as the "after" of "after about
// 50 m". So "turn left after some 50 m" doesn't give the length of the leg before.
pub const after_preposition = "about roughly around"

// Skipped by the report, to find a distance that no leg uses, as in "for some 50 m".
pub const in_unread_figure = "{after_preposition} some"

// Allowed between an order and its distance, as in "walk approximately 50 m".
pub const after_order = "{in_unread_figure} approximately"

// Allowed between the total and the words that announce it, as in "this walk is just over 2 km".
pub const in_total = "{after_order} approx just only over under nearly almost"
