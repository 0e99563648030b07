// Asking the server for the ticks that lead to the best list.
import icons { Icon }
import widgets/toasts
import ../../src/desk { Desk }
import ../../src/suggestions { Suggestion }
import ./common/caveat { Caveat }

// `shown` is the last suggestion, for as long as the ticks are still its own.
pub view SuggestButton(board: Desk, shown: Suggestion?, on.suggest: Suggestion) {
  fn suggest() {
    asked_about = copy board
    suggestion = await Server.suggestions.get(board.run.id)

    // On any other desk than the server's, some of its ticks could be lost without a word.
    entries = board.requests.map(it => it.entry)
    if board == asked_about and suggestion.ticks.all(entry => entries.has(entry)) {
      await on.suggest(suggestion)
    } else {
      Server.refresh()
      toasts.show("The desk has just changed. Please ask for a suggestion again.", kind: :warning)
    }
  }

  <div class="suggest">
    <button on.click={await suggest()}>
      <Icon name={icons.list_checks}/>"Suggest a list"
    </button>
    <div role="status">
      // If it has ticks, their bar speaks for it, since on a phone that may cover this.
      if shown is some(suggestion) and suggestion.ticks.is_empty() {
        <p><strong>"There's nothing to change."</strong></p>
        <Caveat suggestion={suggestion}/>
      }
    </div>
  </div>
}
