// What is known about the plants before any trait is measured: their plots and their markers.
import bitset { BitSet }
import ./invalid { Invalid }
import ./names { Name, PlotName }

pub const max_plants = 5_000
pub const max_markers = 100_000
pub const max_genotypes = 50_000_000  // plants times markers

// A plant is known by its position in the call's lines, counted from 0.
pub type Plant = Int where 0 <= it < max_plants

pub data Marker {
  name: Name,
  chromosome: Name,
  position: F64,
  from_b: BitSet,  // The plants that inherited it from parent B. The others have it from A.
}

pub type Study {
  pub readonly plot_of: List<PlotName>,  // each plant's plot
  pub readonly markers: List<Marker> = [],
  marker_names: Set<Text> = Set(),
} where 1 <= plot_of.size <= max_plants

pub fn Study.new(take plot_of: List<PlotName>) -> Study {
  if not (1 <= plot_of.size <= max_plants) {
    fail Invalid { reason: "a study has 1 to {max_plants} plants" }
  }

  Study { plot_of }
}

pub fn Study.plant_count(self) -> Size { @plot_of.size }

// `parents` has an A or a B for each plant.
pub fn Study.add_marker(
  edit self,
  take name: Name,
  take chromosome: Name,
  position: F64,
  parents: Str,
) {
  from_b = plants_from_b(parents)
  if parents.size != @plant_count() {
    fail Invalid { reason: "got {parents.size} parents for {@plant_count()} plants" }
  }

  room = min(max_markers, max_genotypes / @plant_count())
  if @markers.size >= room {
    fail Invalid { reason: "a study of {@plant_count()} plants has at most {room} markers" }
  }

  if not @marker_names.add(name) { fail Invalid { reason: "marker {name} was already sent" } }
  @markers.push(Marker { name, chromosome, position, from_b })
}

fn plants_from_b(parents: Str) -> BitSet {
  if parents.skip(0, parent_letters) < parents.size {
    fail Invalid { reason: "each parent has to be A or B" }
  }

  BitSet.of_words(parents.bytes.chunks(64).map(letters => {
    var word: u64 = 0
    for bit, letter in letters { word |= u64(Int(letter == 'B')) << bit }
    word
  }))
}

const parent_letters = ascii_set("AB")
