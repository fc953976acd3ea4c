// The rule of Read as: which choice of symmetry stands after each request.
import ./rules/reader/header { declared_symmetry }
import ./rules/symmetry { Symmetry }
import ./session { Request }
import ./source { Source }

// A symmetry that someone has chosen in place of the one that the file declared at the time.
pub data Choice { declared: Symmetry, chosen: Symmetry }

// `standing` is the choice for `shown`, the matrix that's open. It lasts only through an edit of
// that matrix, and not if the text now declares something else.
pub fn choice_after(request: Request, standing: Choice?, shown: Source) -> Choice? {
  match request {
    :file(_) | :sample(_) => none
    :reading(made) => made
    :revision(edited) => {
      kept = try standing
      if edited.id == shown.id and not kept.is_at_odds_with(edited.text) { kept } else { none }
    }
  }
}

// A header that can't be read declares nothing, so a slip in it doesn't end the choice.
fn Choice.is_at_odds_with(self, text: Str) -> Bool {
  declared_symmetry(text) is some(now) and now != @declared
}
