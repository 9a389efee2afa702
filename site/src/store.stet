// The notebook, as this browser keeps it.
import storage
import ./rules/sample

live saved = storage.slot("notebook", sample.alder_creek)

pub live book = @saved.value
pub live gardens = @book.neighborhood.gardens
