// What many tests need in order to call the package. The model and its readers and writers don't
// use this.

import onespelling { Layout, Place }
import ./model { Schema }

pub fn layout_of(schema: Schema) -> Layout {
  Layout.new(schema.tables[0].name, schema.tables, schema.identifier)
}

// Returns each place as it's shown.
pub fn paths_of(places: [Place]) -> List<Text> { places.map(place => "{place}") }
