// The warning that a suggestion may not be the best, for the ticks' bar and the button that asks.
import ../../../src/suggestions { Suggestion }

pub view Caveat(suggestion: Suggestion) {
  if not suggestion.is_surely_best {
    <p class="caveat warning">"With so many requests, this list may not be the best."</p>
  }
}
