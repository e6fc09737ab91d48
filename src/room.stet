// Keeps the memory and disk that accepted tiles need for their results.
import server/config
import server/rules
import ./state { database }

// Call this before serving. A store that has too little memory for it still has to start, so that
// its crews can delete flights.
pub fn count_what_is_owed() {
  state = database.state()
  for flight in state.flights.all().keys() {
    if state.tiles.count_under(flight) == state.results.count_under(flight) { continue }
    if not config.has_memory_for_growth() { return }
    database.change(rules.no_caller(), (draft, _) => draft.refill_owed(flight)) catch failure {
      return Log.line("room: the waiting tiles couldn't all be counted: {failure}")
    }
  }
}
