// An occupant is whatever fills a tile that isn't vacant.
import ./records { Id }

// `name` is the first of the name's text records.
pub data Occupant { name: Id }
