// All that the page saves about a neighborhood.
import json { Json }
import ./neighborhood { Neighborhood, are_well_named, have_same_readings }
import ./sketch { Mark, Sketch }
import ./spot { Spot }

pub data Notebook is Json { neighborhood: Neighborhood, sketch: Sketch, is_sample: Bool = false }

pub fn Notebook.new() -> Notebook { Notebook { neighborhood: Neighborhood(), sketch: Sketch {} } }

pub data CopyProblem { message: Text }

// Reads a copy that was saved as a file, and may have been edited since.
pub fn read_copy(text: Str) -> Notebook fails CopyProblem {
  claim succeeds
    == (json.try_decode<Notebook>(text) is some(book) and are_well_named(book.neighborhood.gardens))
  claim if succeeds { json.try_decode<Notebook>(text) == result }

  opened = json.try_decode<Notebook>(text)
    else fail CopyProblem { message: "That isn't a copy saved by this page." }

  // Of two gardens with one name, the later is the one to report.
  for garden in reverse opened.neighborhood.gardens {
    refusal = opened.neighborhood.refusal_of_name(garden.id, garden.name) else continue
    fail CopyProblem {
      message: "Nothing was changed. The copy has a garden named “{garden.name}”. {refusal.advice}",
    }
  }

  opened
}

// What one drag over the map does. It's a value, so that it can be shown before it's saved.
pub type Stroke = move_garden(id: Int, to: Spot) | draw(Mark) | erase(List<Spot>)

// A garden stays where it was if its new spot has been taken.
pub fn Notebook.apply(edit self, stroke: Stroke) {
  claim have_same_readings(@neighborhood.gardens, old @neighborhood.gardens)
  claim if stroke is not :move_garden(_, _) { identical(@neighborhood, old @neighborhood) }

  match stroke {
    :move_garden(id, to) => @neighborhood.move_garden(id, to) catch _ { return }
    :draw(mark) => @sketch.add(mark)
    :erase(spots) => for spot in spots { @sketch.erase(spot) }
  }
}

// Carries a stroke on to another spot. A quick pointer jumps, so the spots in between count too.
pub fn Stroke.extend(edit self, from: Spot, to: Spot) {
  match edit self {
    :move_garden(_, spot) => spot = to
    :draw(mark) => for spot in from.path_to(to) { mark.extend(spot) }
    :erase(spots) => spots.append(from.path_to(to))
  }
}
