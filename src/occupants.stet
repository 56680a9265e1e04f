// An occupant is whatever fills a tile that isn't vacant.
import ./records { Id }

// A case's name is the word that answers and refusals use for it.
pub type Purpose = suite | corridor | core

// `name` is the first of the name's text records.
pub data Occupant { purpose: Purpose, name: Id }
