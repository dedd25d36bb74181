// The kinds of event that tests look for.

import watchdog { Event }

// It says what a loop's gain should be.
pub fn is_advice(event: Event) -> Bool {
  event is :lower(_, _, _) | :keep(_, _) | :restore(_, _, _)
}

// It's anything but the start or the end of a swing.
pub fn is_news(event: Event) -> Bool { event is not :swinging(_, _) | :stopped(_) }

pub fn untimed(log: [(Int, Event)]) -> List<Event> { log.map(((_, event)) => event) }
