// The workshop, as it's saved in the browser and shared by every tab.
import storage
import ./samples { sample_workshop }

live store = storage.slot("workshop", sample_workshop())

pub live drawing = @store.value.drawing
pub live free_stock = @store.value.free_stock()
