// What's wrong with a score, and where.

// Both count from 1. A column is one on the screen, so a combining mark takes none.
pub data Place { line: Int, column: Int }

pub fn Place.text(self) -> Text { "{@line}:{@column}" }

// A mistake that's about the whole score has no place.
pub data Mistake { place: Place?, message: Text }

pub fn at(place: Place, take message: Text) -> Mistake { Mistake { place, message } }

pub fn anywhere(take message: Text) -> Mistake { Mistake { place: none, message } }

pub fn Mistake.text(self) -> Text {
  if @place is some(place) { "{place.text()}: {@message}" } else { @message }
}
