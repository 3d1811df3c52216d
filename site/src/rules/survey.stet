// Every crossing list that a taut cord has shown, with the determinant that came from it.
import big { Integer }
import ./diagram { Pass }

pub type Survey { seen: Map<List<Pass>, Integer> }

pub fn Survey.new() -> Survey { Survey { seen: Map() } }

pub fn Survey.note(edit self, passes: List<Pass>, determinant: Integer) {
  @seen[passes] = determinant
}

// Returns none until there are two lists to compare.
pub fn Survey.summary(self) -> Text? {
  if @seen.size < 2 { return none }
  counts = @seen.map((passes, _) => passes.size / 2)
  (fewest, most) = (try counts.min(), try counts.max())
  range = if fewest == most { "" } else { "{fewest} to " }
  answers = Set.of(@seen.map((_, number) => "{number}")).keys().join(" or ")
  "{@seen.size} different lists so far, of {range}{most.with_noun("crossing", "crossings")}. Every one gave {answers}."
}

test "a list that comes again isn't counted twice, and no answer is hidden" {
  curl: List<Pass> = [Pass { crossing: 1, is_over: true }, Pass { crossing: 1, is_over: false }]
  var survey = Survey()
  survey.note(curl, Integer.from_int(1))
  survey.note(curl, Integer.from_int(1))
  expect survey.summary() is none
  survey.note([], Integer.from_int(3))
  expect survey.summary() == "2 different lists so far, of 0 to 1 crossing. Every one gave 1 or 3."
}
