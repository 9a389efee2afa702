// All that the page saves about a neighborhood.
import json { Json }
import ./neighborhood { Neighborhood }
import ./sketch { Sketch }

pub data Notebook is Json { neighborhood: Neighborhood, sketch: Sketch, is_sample: Bool = false }

pub fn Notebook.new() -> Notebook { Notebook { neighborhood: Neighborhood(), sketch: Sketch {} } }
