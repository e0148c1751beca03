// Tells a song's bars apart as they come and go, which neither their positions nor their notes can.
import ./song { max_bars }

pub data BarId { number: Int }

// `ids` has one for each position that a song can have, whether or not this one is that long. So it
// suits any song, and another tab's change leaves each id where it was.
//
// `ever` also has the ids that have gone, each in its old place among the rest.
pub type Lineup { ids: List<BarId>, ever: List<BarId> }

pub fn Lineup.new() -> Lineup {
  ids = List.filled_by(max_bars, number => BarId { number })
  Lineup { ids, ever: ids }
}

pub fn Lineup.id_at(self, position: Int) -> BarId { @ids[position] }

pub fn Lineup.position_of(self, id: BarId) -> Int? { @ids.find(id) }

// Returns the position of whatever now follows a bar, even one that has gone.
pub fn Lineup.position_after(self, id: BarId) -> Int {
  @ever[..@place_after(id)].count(it => @ids.has(it))
}

fn Lineup.place_after(self, id: BarId) -> Int {
  1 + (@ever.find(id) else panic("no id is forgotten"))
}

pub fn Lineup.insert(edit self, position: Int) {
  id = BarId { number: @ever.size }
  @ever.insert(if position == 0 { 0 } else { @place_after(@ids[position - 1]) }, id)
  @ids.insert(position, id)
  @ids.truncate(max_bars)
}

pub fn Lineup.remove(edit self, position: Int) {
  _ = @ids.remove(position)
  spare = BarId { number: @ever.size }
  @ids.push(spare)
  @ever.push(spare)
}

// Goes back, or forward again, to the bars that this lineup had at another time.
pub fn Lineup.restore(edit self, other: Lineup) { @ids = other.ids }
