// Why a hunt that isn't cut short keeps every state that a granting dance goes through.
part of hunt

spec fn are_counted(layer: [(State, Ways)]) -> Bool {
  every (_, ways) in layer { ways.count > 0 }
}

// It has the same agenda, and hasn't forgotten being cut short.
spec fn Hunt.goes_on_from(self, earlier: Hunt) -> Bool {
  identical(@agenda, earlier.agenda) and (@is_cut_short or not earlier.is_cut_short)
}

spec fn has_state(layer: [(State, Ways)], state: State) -> Bool {
  any (own, _) in layer { own == state }
}

// Each layer so far has every state that a dance goes through.
spec fn Hunt.has_all_layers(self) -> Bool {
  every stop, layer in @layers {
    every state: State {
      if @agenda.reaches(stop, state) and @agenda.completes(stop, state) { has_state(layer, state) }
    }
  }
}

// With no outlook, any state will do.
spec fn is_in_outlook(outlook: Outlook?, state: State) -> Bool {
  if outlook is some(own) { own.serves(state) } else { true }
}

spec fn is_whole(outlook: Outlook?, agenda: Agenda, stop: Int) -> Bool {
  every state: State {
    if agenda.completes(stop, state) { is_in_outlook(outlook, state) }
  }
}

// The beam has each state of the outlook that this link leads to.
spec fn Hunt.has_followed(self, link: Link, outlook: Outlook?, found: Beam<Ways>) -> Bool {
  @layers.get(link.stop) is some(layer) and every before: State {
    every after: State {
      if has_state(layer, before)
          and @agenda.leads_from(link.stop, link.beats, before, after)
          and is_in_outlook(outlook, after) {
        found.covers(after)
      }
    }
  }
}

proof fn covers_the_layer(hunt: Hunt, outlook: Outlook?, found: Beam<Ways>) {
  spec (agenda, here) = (hunt.agenda, hunt.layers.size)

  require 1 <= here < agenda.stops.size
  require every link in agenda.stops[here].earlier { hunt.has_followed(link, outlook, found) }

  claim every state: State {
    if hunt.has_all_layers()
        and is_whole(outlook, agenda, here)
        and agenda.reaches(here, state)
        and agenda.completes(here, state) {
      found.covers(state)
    }
  }
}
