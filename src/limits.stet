// The reasons that a search can be refused.

pub type Refusal =
  | too_wide  // The frontier needs more slots than a word has.
