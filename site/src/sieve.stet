// Sorts a sample's grains into columns.
import ./grain { Grain, Width }
import ./recipe { Mineral }

pub type Sieve = width | roundness | mineral

// `members` are positions in the sample's list of grains.
pub data Column { label: Text, members: List<Int> }

pub fn sort_into_columns(grains: [Grain], sieve: Sieve) -> List<Column> {
  // Each grain is in one column, once, and the columns hold nothing else.
  claim every index in 0..grains.size { result.sum(column => column.members.count_of(index)) == 1 }
  claim result.sum(column => column.members.size) == grains.size
  claim every place, column in result {
    every index in column.members {
      0 <= index < grains.size and sieve.place_of(grains[index]) == place
    }
  }

  var columns = List.filled_by(sieve.column_count(), place => {
    Column { label: sieve.label(place), members: [] }
  })

  for index, grain in grains { columns[sieve.place_of(grain)].members.push(index) }

  columns
}

pub fn Sieve.column_count(self) -> Size {
  match self {
    :width => width_labels.size
    :roundness => roundness_labels.size
    :mineral => Mineral.all.size
  }
}

fn Sieve.label(self, place: Int) -> Text {
  match self {
    :width => width_labels[place]
    :roundness => roundness_labels[place]
    :mineral => Mineral.all[place].label
  }
}

fn Sieve.place_of(self, grain: Grain) -> Int {
  match self {
    :width => first_mesh_passed(grain.width)
    :roundness => min(grain.roundness / 20, 4)
    :mineral => Int(grain.mineral)
  }
}

// These are a geologist's standard meshes, whose holes double in area from each to the next.
table first_mesh_passed(width: Width) -> Int {
  0..=349     => 0
  350..=499   => 1
  500..=699   => 2
  700..=999   => 3
  1000..=1399 => 4
  1400..=1999 => 5
  else        => 6
}

const width_labels: List<Text> = ["<0.35", "<0.5", "<0.7", "<1", "<1.4", "<2", "2+ mm"]
const roundness_labels: List<Text> = ["Jagged", "Sharp", "Blunt", "Worn", "Smooth"]
