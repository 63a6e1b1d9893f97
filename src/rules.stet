// The rules of play, written out plainly for claims to use. None of this is built, and it mustn't
// share code with the functions that it checks.
import ./thicket { Part }

pub spec fn leaves_landed(parts: [Part]) -> Int {
  parts.count(part => part.kind == :leaf and part.place is :ground(_))
}

pub spec fn is_every_nest_aloft(parts: [Part]) -> Bool {
  every part in parts {
    if part.kind == :nest { part.place is :aloft(_) }
  }
}
