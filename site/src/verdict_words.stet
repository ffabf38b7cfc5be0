// A verdict, in words.
import ./rules/verdicts { Verdict }
import ./woods { names }

pub table title(verdict: Verdict) -> Str {
  :blocked(_)    => "Blocked"
  :unsure(_)     => "Unsure"
  :check_sums(_) => "Check your sums"
  :safe          => "Safe"
}

pub fn in_full(verdict: Verdict) -> Text { "{title(verdict)}. {reason(verdict) else ""}".trim() }

pub fn reason(verdict: Verdict) -> Text? {
  match verdict {
    :blocked(rivals) => "You've drawn {names(rivals)} on it."
    :unsure(rivals) => "No card rules out {names(rivals)}."
    :check_sums(rivals) => "The readings could also put {names(rivals)} on it."
    :safe => none
  }
}
