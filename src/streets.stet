// Streets, and unbroken walks along them.
import server/store
import ./names { Name }

pub type Junction = Name
pub type StreetMeters = Int where 1 <= it <= 100_000

// One block between two junctions, in one direction.
pub data Street { from: Junction, to: Junction, meters: StreetMeters, name: Text }

pub fn Street.reversed(self) -> Street { Street { ..self, from: @to, to: @from } }

// A walk's stops are numbered from 0 at its start, so street `i` leads from stop `i` to the next.
pub type Walk { pub readonly start: Junction, pub readonly streets: List<Street> = [] }
  // Each street begins where the one before it ends.
  claim every i in 0..@streets.size {
    @streets[i].from == if i == 0 { @start } else { @streets[i - 1].to }
  }

pub Walk is store.Row

pub fn Walk.new(start: Junction) -> Walk { Walk { start } }

pub fn Walk.junction_at(self, stop: Int) -> Junction {
  require 0 <= stop <= @streets.size

  if stop == 0 { @start } else { @streets[stop - 1].to }
}

pub fn Walk.finish(self) -> Junction { @junction_at(@streets.size) }

pub fn Walk.junctions(self) -> List<Junction> {
  List.filled_by(@streets.size + 1, stop => @junction_at(stop))
}

pub fn Walk.meters(self) -> Int { @streets.sum(street => street.meters) }

pub fn Walk.extend(edit self, street: Street) {
  require street.from == @finish()

  @streets.push(street)
}
